// What the statistician is told when a ruling is made or cancelled.
import ./lists
import ./results { MeetResult }
import ./rulings { Register, Ruling }
import ./season { Season }
import ./standings

// `ruling` is the one that was made or cancelled, as it is in `after`.
pub data Amendment { ruling: Ruling, before: Register, after: Register }

pub fn Amendment.explain(self, season: Season, saved: [MeetResult]) -> List<Text> {
  number = @ruling.number
  count = rulings.count_covered([@ruling], season.calendar, saved)[0]
  covered = count.with_noun("saved result", "saved results")
  action = if @ruling.is_in_force { "made" } else { "cancelled" }
  var lines: List<Text> = ["{action} ruling {number}, which covers {covered}"]

  was_listed = standings.qualifiers(season, @before.unstruck(season.calendar, saved))
  is_listed = standings.qualifiers(season, @after.unstruck(season.calendar, saved))
  for best in lists.ranked(standings.only_in(was_listed, is_listed)) {
    lines.push("no longer qualified: {entrant(best)}")
  }

  for best in lists.ranked(standings.only_in(is_listed, was_listed)) {
    lines.push("now qualified: {entrant(best)}")
  }

  if @ruling.is_in_force and count == 0 {
    lines.push("warning: ruling {number} covers no saved result")
  }

  lines
}

fn entrant(best: MeetResult) -> Text {
  "{best.athlete} (id {best.athlete_id}), {best.category} {best.event}"
}
