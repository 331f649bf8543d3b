// Things about the saved results and the rulings that could make the list wrong without anyone
// noticing.
import ./eligibility
import ./marks { Mark }
import ./meets { Calendar }
import ./results { Attempt, MeetResult }
import ./rulings { Register, Ruling }
import ./season { Contest, Season }

// Returns the warnings on a season. A struck result causes none, so the caller leaves those out.
// `disallowed` is from the mail that this run has read.
pub fn find(
  season: Season,
  register: Register,
  unstruck: [MeetResult],
  disallowed: Set<Attempt> = Set(),
) -> List<Text> {
  var warnings = lost_meets(register, season.calendar), counted = List<MeetResult>()
  for meet_result in unstruck {
    match eligibility.refusal(season, meet_result) {
      some(refusal) =>
        warnings.push("a saved mark no longer counts: {refusal.explain(meet_result)}")
      none => counted.push(meet_result)
    }
  }

  warnings
    + missing_standards(season, counted)
    + shared_ids(counted)
    + impossible_marks(season, counted)
    + still_counting(season, counted, disallowed)
}

// A ruling goes by the calendar as it now stands, so renaming its meet can bring back what it
// struck.
fn lost_meets(register: Register, calendar: Calendar) -> List<Text> {
  claim result.size == register.rulings.count(ruling => has_lost_its_meet(ruling, calendar))
  claim every ruling in register.rulings {
    if has_lost_its_meet(ruling, calendar) {
      any warning in result {
        warning.starts_with("ruling " + decimal(ruling.number) + " names ")
      }
    }
  }

  var warnings = List<Text>()
  for ruling in register.rulings {
    meet = ruling.terms.meet else continue
    is_given = calendar.meets.any(
      (day, _) => day.name_key == meet.value.key and ruling.terms.covers_date(day.date)
    )
    if ruling.is_in_force and not is_given {
      warnings.push("ruling {ruling.number} names {meet}, which isn't on the calendar")
    }
  }

  warnings
}

spec fn has_lost_its_meet(ruling: Ruling, calendar: Calendar) -> Bool {
  ruling.is_in_force and ruling.terms.meet is some(meet) and every day, _ in calendar.meets {
    if ruling.terms.covers_date(day.date) { day.name_key != meet.value.key }
  }
}

// Mail never makes a best worse, so only a ruling can act on a director's correction.
fn still_counting(season: Season, counted: [MeetResult], disallowed: Set<Attempt>) -> List<Text> {
  if disallowed.is_empty() { return [] }
  attempts = Set.of(disallowed.map(attempt => attempt.under_own_name(season.calendar)))
  var seen = Set<Attempt>(), warnings = List<Text>()
  for meet_result in counted {
    attempt = meet_result.attempt().under_own_name(season.calendar)
    if attempts.has(attempt) and seen.add(attempt) {
      warnings.push(
        "{in_full(season, meet_result)} still counts, though a row in this mail disallows it"
      )
    }
  }

  warnings
}

// The cause is often a slip, such as 1.52 for 1:52.00.
fn impossible_marks(season: Season, counted: [MeetResult]) -> List<Text> {
  var seen = Set<Attempt>(), warnings = List<Text>()
  for meet_result in counted {
    standard = season.standards.get(meet_result.contest()) else continue
    if not looks_impossible(meet_result, standard) { continue }
    if seen.add(meet_result.attempt().under_own_name(season.calendar)) {
      warnings.push(
        "{in_full(season, meet_result)} looks impossible, since the standard is {standard}"
      )
    }
  }

  warnings
}

fn looks_impossible(meet_result: MeetResult, standard: Mark) -> Bool {
  claim result
    == if meet_result.event is :field(_) {
      meet_result.mark.hundredths > 2 * standard.hundredths
    } else {
      2 * meet_result.mark.hundredths < standard.hundredths
    }

  // Doubling a director's mark could overflow.
  mark = meet_result.mark.hundredths
  match meet_result.event {
    :track(_, _) | :mile => mark < standard.hundredths - mark
    :field(_) => mark - standard.hundredths > standard.hundredths
  }
}

// Gives all that `strike` needs to pick out a result.
fn in_full(season: Season, meet_result: MeetResult) -> Text {
  MeetResult { athlete, athlete_id, event, mark, meet, date, .. } = meet_result
  "{athlete} (id {athlete_id}), {event} {mark} at {season.calendar.shown_name(meet, date)} on {date}"
}

// The cause is often a director who writes "Women" where the standards say "W".
fn missing_standards(season: Season, counted: [MeetResult]) -> List<Text> {
  var seen = Set<Contest>(), warnings = List<Text>()
  for meet_result in counted {
    contest = meet_result.contest()
    if not season.standards.has(contest) and seen.add(contest) {
      warnings.push("{meet_result.category} {meet_result.event} has marks, but no standard")
    }
  }

  warnings
}

// If a director sends a bib number as the id, one athlete's mark can take the place of another's.
fn shared_ids(counted: [MeetResult]) -> List<Text> {
  var first_by_id = Map<Text, Text>(), seen = Set<(Text, Text)>(), warnings = List<Text>()
  for meet_result in counted {
    MeetResult { athlete_id, athlete, .. } = meet_result
    if not seen.add((athlete_id.key, athlete.key)) { continue }
    if first_by_id.get(athlete_id.key) is some(first) {
      warnings.push("{first} and {athlete} share the id {athlete_id}, so they count as one athlete")
    } else {
      first_by_id[athlete_id.key] = athlete.written
    }
  }

  warnings
}
