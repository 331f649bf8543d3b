// The list that the statistician reads.
import unicode
import ./events { Event }
import ./results { Performance }
import ./season { Season }
import ./standings { outranks }

const headings: List<Text> = ["Category", "Event", "Mark", "Wind", "Athlete", "ID", "Meet", "Date"]

pub fn qualifiers(season: Season, performances: [Performance]) -> Text {
  listed = standings.qualifiers(season, performances)
  if listed.is_empty() { return "Nobody has qualified yet.\n" }
  format([headings] + ranked(listed).map(best => cells(best)))
}

// Lists every athlete's best counted marks, whether or not they meet a standard.
pub fn best_marks(season: Season, performances: [Performance]) -> Text {
  listed = standings.best_marks(season, performances)
  if listed.is_empty() { return "No marks count yet.\n" }
  rows = ranked(listed).map(best => cells(best) + [status(season, best)])
  format([headings + ["Qualified"]] + rows)
}

fn status(season: Season, best: Performance) -> Text {
  standard = season.standards.get(best.contest()) else return "no standard"
  if standings.meets_standard(season, best) { "yes" } else { "no, needs {standard}" }
}

// Sorts by category and event, and then puts the best mark first.
fn ranked(bests: [Performance]) -> List<Performance> {
  claim is_permutation(result, bests) and is_in_order(result)

  bests.sorted_by(best => {
    rank = if best.event is :field(_) { -best.mark.hundredths } else { best.mark.hundredths }
    (best.category.key[..], program_order(best.event), rank, best.date, best.athlete_id.key[..])
  })
}

// Flat races come first, from the shortest, then the other races, and then the field events.
fn program_order(event: Event) -> (Int, Int, Int) {
  match event {
    :track(race, metres) => (Int(race), metres, 0)
    :mile => (Int(events.Race.flat), 1609, 344)  // metres and millimetres
    :field(field) => (events.Race.all.size, Int(field), 0)
  }
}

fn cells(best: Performance) -> List<Text> {
  [
    "{best.category}",
    "{best.event}",
    "{best.mark}",
    best.wind_text(),
    "{best.athlete}",
    "{best.athlete_id}",
    "{best.meet}",
    "{best.date}",
  ]
}

fn format(rows: [List<Text>]) -> Text { unicode.format_table(rows, [:left, :left, :right, :right]) }

// The claims use these terms.
spec fn is_in_order(listed: [Performance]) -> Bool {
  every below in 0..listed.size {
    every above in 0..below { may_come_before(listed[above], listed[below]) }
  }
}

spec fn may_come_before(a: Performance, b: Performance) -> Bool {
  if a.category.key != b.category.key { return a.category.key < b.category.key }
  if a.event != b.event { return program_order(a.event) < program_order(b.event) }
  outranks(a, b) or (not outranks(b, a) and a.athlete_id.key <= b.athlete_id.key)
}
