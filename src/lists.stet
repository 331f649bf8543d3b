// The lists that the statistician reads.
import printf
import unicode
import ./eligibility { counts }
import ./events { Event }
import ./meets { Calendar, is_shown_as }
import ./results { MeetResult }
import ./rulings { Register }
import ./season { Contest, Season }
import ./standings { is_qualifying, outranks }
import ./winds

const headings: List<Text> = ["Category", "Event", "Mark", "Wind", "Athlete", "ID", "Meet", "Date"]

pub fn qualifiers(season: Season, meet_results: [MeetResult]) -> Text {
  claim if meet_results.any(meet_result => is_qualifying(season, meet_result)) {
    last unicode.format_table returned table and result == table
  } else {
    result == "Nobody has qualified yet.\n"
  }

  // Below its headings, the table has one row for each qualifier, in order, and no others.
  claim before unicode.format_table(rows, _) {
    last ranked returned listed
      and is_permutation(listed, standings.qualifiers(season, meet_results))
      and is_in_order(listed)
      and rows.size == listed.size + 1
      and every at, best in listed { shows(season, rows[0], rows[at + 1], best) }
  }

  listed = standings.qualifiers(season, meet_results)
  if listed.is_empty() { return "Nobody has qualified yet.\n" }
  format([headings] + ranked(listed).map(best => cells(season, best)))
}

// Lists every athlete's best counted marks, whether or not they meet a standard.
pub fn best_marks(season: Season, meet_results: [MeetResult]) -> Text {
  claim if meet_results.any(meet_result => counts(season, meet_result)) {
    last unicode.format_table returned table and result == table
  } else {
    result == "No marks count yet.\n"
  }

  claim before unicode.format_table(rows, _) {
    last ranked returned listed
      and is_permutation(listed, standings.best_marks(season, meet_results))
      and is_in_order(listed)
      and rows.size == listed.size + 1
      and every at, best in listed {
        shows(season, rows[0], rows[at + 1], best)
          and rows[0].last() == "Qualified"
          and rows[at + 1].last() is some(cell)
          and is_status_of(season, best, cell)
      }
  }

  listed = standings.best_marks(season, meet_results)
  if listed.is_empty() { return "No marks count yet.\n" }
  rows = ranked(listed).map(best => cells(season, best) + [status(season, best)])
  format([headings + ["Qualified"]] + rows)
}

pub fn rulings_in_force(register: Register, calendar: Calendar, saved: [MeetResult]) -> Text {
  in_force = register.rulings.filter(ruling => ruling.is_in_force)
  result_counts = rulings.count_covered(in_force, calendar, saved)
  var listing = ""
  for at, ruling in in_force {
    covered = result_counts[at].with_noun("result", "results")
    line = "{ruling.number} ({covered}): {ruling.terms.options()}: {ruling.terms.reason}"
    listing.add("{printf.replace_control_chars(line)}\n")
  }

  if listing.is_empty() { "No rulings.\n" } else { listing }
}

fn status(season: Season, best: MeetResult) -> Text {
  claim if counts(season, best) { is_status_of(season, best, result) }

  standard = season.standards.get(best.contest()) else return "no standard"
  if standings.meets_standard(season, best) { "yes" } else { "no, needs {standard}" }
}

// Sorts by category and event, and then puts the best mark first.
pub fn ranked(bests: [MeetResult]) -> List<MeetResult> {
  claim is_permutation(result, bests) and is_in_order(result)

  bests.sorted_by(best => {
    rank = if best.event is :field(_) { -best.mark.hundredths } else { best.mark.hundredths }
    (best.category.key[..], program_order(best.event), rank, best.date, best.athlete_id.key[..])
  })
}

// Flat races come first, from the shortest, then the other races, and then the field events.
fn program_order(event: Event) -> (Int, Int, Int) {
  match event {
    :track(race, metres) => (Int(race), metres, 0)
    :mile => (Int(events.Race.flat), 1609, 344)  // metres and millimetres
    :field(field) => (events.Race.all.size, Int(field), 0)
  }
}

fn cells(season: Season, best: MeetResult) -> List<Text> {
  claim shows(season, headings, result, best)

  [
    "{best.category}",
    "{best.event}",
    "{best.mark}",
    best.wind_text(),
    "{best.athlete}",
    "{best.athlete_id}",
    season.calendar.shown_name(best.meet, best.date),
    "{best.date}",
  ]
}

fn format(rows: [List<Text>]) -> Text { unicode.format_table(rows, [:left, :left, :right, :right]) }

// The claims use these terms.
spec fn is_in_order(listed: [MeetResult]) -> Bool {
  every below in 0..listed.size {
    every above in 0..below { may_come_before(listed[above], listed[below]) }
  }
}

spec fn may_come_before(a: MeetResult, b: MeetResult) -> Bool {
  if a.category.key != b.category.key { return a.category.key < b.category.key }
  if a.event != b.event { return program_order(a.event) < program_order(b.event) }
  outranks(a, b) or (not outranks(b, a) and a.athlete_id.key <= b.athlete_id.key)
}

// Whether each part of a result is in the column that has its heading.
spec fn shows(season: Season, top: [Text], row: [Text], best: MeetResult) -> Bool {
  row.size == top.size
    and top.size >= 8
    and (top[0] == "Category" and row[0] == best.category.written)
    and (top[1] == "Event" and row[1] == best.event.text())
    and (top[2] == "Mark" and row[2] == best.mark.text())
    and (top[3] == "Wind"
      and if best.wind is some(wind) {
        winds.tenths_in(row[3]) == wind.units
      } else {
        row[3] == ""
      })
    and (top[4] == "Athlete" and row[4] == best.athlete.written)
    and (top[5] == "ID" and row[5] == best.athlete_id.written)
    and (top[6] == "Meet" and is_shown_as(season.calendar, best.meet, best.date, row[6]))
    and (top[7] == "Date" and row[7] == "{best.date}")
}

spec fn is_status_of(season: Season, best: MeetResult, cell: Str) -> Bool {
  if is_qualifying(season, best) { return cell == "yes" }
  match season.standards.get(Contest { category_key: best.category.key, event: best.event }) {
    some(standard) => cell == "no, needs " + standard.text()
    none => cell == "no standard"
  }
}
