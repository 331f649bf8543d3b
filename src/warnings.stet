// Things about the saved results and the rulings that could make the list wrong without anyone
// noticing.
import ./eligibility
import ./marks { Mark }
import ./meets { Calendar }
import ./results { Attempt, Performance }
import ./rulings { Register, Ruling }
import ./season { Contest, Season }

// Returns the warnings on a season. A struck result causes none, so the caller leaves those out.
// `disallowed` is from the mail that this run has read.
pub fn find(
  season: Season,
  register: Register,
  unstruck: [Performance],
  disallowed: Set<Attempt> = Set(),
) -> List<Text> {
  var warnings = lost_meets(register, season.calendar), counted = List<Performance>()
  for performance in unstruck {
    match eligibility.refusal(season, performance) {
      some(refusal) =>
        warnings.push("a saved mark no longer counts: {refusal.explain(performance)}")
      none => counted.push(performance)
    }
  }

  warnings
    + missing_standards(season, counted)
    + shared_ids(counted)
    + impossible_marks(season, counted)
    + still_counting(season, counted, disallowed)
}

// A ruling goes by the calendar as it now stands, so renaming its meet can bring back what it
// struck.
fn lost_meets(register: Register, calendar: Calendar) -> List<Text> {
  claim result.size == register.rulings.count(ruling => has_lost_its_meet(ruling, calendar))
  claim every ruling in register.rulings {
    if has_lost_its_meet(ruling, calendar) {
      any warning in result {
        warning.starts_with("ruling " + decimal(ruling.number) + " names ")
      }
    }
  }

  var warnings = List<Text>()
  for ruling in register.rulings {
    meet = ruling.terms.meet else continue
    is_given = calendar.meets.any(
      (day, _) => day.name_key == meet.value.key and ruling.terms.covers_date(day.date)
    )
    if ruling.is_in_force and not is_given {
      warnings.push("ruling {ruling.number} names {meet}, which isn't on the calendar")
    }
  }

  warnings
}

spec fn has_lost_its_meet(ruling: Ruling, calendar: Calendar) -> Bool {
  ruling.is_in_force and ruling.terms.meet is some(meet) and every day, _ in calendar.meets {
    if ruling.terms.covers_date(day.date) { day.name_key != meet.value.key }
  }
}

// Mail never makes a best worse, so only a ruling can act on a director's correction.
fn still_counting(season: Season, counted: [Performance], disallowed: Set<Attempt>) -> List<Text> {
  if disallowed.is_empty() { return [] }
  attempts = Set.of(disallowed.map(attempt => attempt.under_own_name(season.calendar)))
  var seen = Set<Attempt>(), warnings = List<Text>()
  for performance in counted {
    attempt = performance.attempt().under_own_name(season.calendar)
    if attempts.has(attempt) and seen.add(attempt) {
      warnings.push(
        "{in_full(season, performance)} still counts, though a row in this mail disallows it"
      )
    }
  }

  warnings
}

// The cause is often a slip, such as 1.52 for 1:52.00.
fn impossible_marks(season: Season, counted: [Performance]) -> List<Text> {
  var seen = Set<Attempt>(), warnings = List<Text>()
  for performance in counted {
    standard = season.standards.get(performance.contest()) else continue
    if not looks_impossible(performance, standard) { continue }
    if seen.add(performance.attempt().under_own_name(season.calendar)) {
      warnings.push(
        "{in_full(season, performance)} looks impossible, since the standard is {standard}"
      )
    }
  }

  warnings
}

fn looks_impossible(performance: Performance, standard: Mark) -> Bool {
  claim result
    == if performance.event is :field(_) {
      performance.mark.hundredths > 2 * standard.hundredths
    } else {
      2 * performance.mark.hundredths < standard.hundredths
    }

  // Doubling a director's mark could overflow.
  mark = performance.mark.hundredths
  match performance.event {
    :track(_, _) | :mile => mark < standard.hundredths - mark
    :field(_) => mark - standard.hundredths > standard.hundredths
  }
}

// Gives all that `strike` needs to pick out a result.
fn in_full(season: Season, performance: Performance) -> Text {
  Performance { athlete, athlete_id, event, mark, meet, date, .. } = performance
  "{athlete} (id {athlete_id}), {event} {mark} at {season.calendar.shown_name(meet, date)} on {date}"
}

// The cause is often a director who writes "Women" where the standards say "W".
fn missing_standards(season: Season, counted: [Performance]) -> List<Text> {
  var seen = Set<Contest>(), warnings = List<Text>()
  for performance in counted {
    contest = performance.contest()
    if not season.standards.has(contest) and seen.add(contest) {
      warnings.push("{performance.category} {performance.event} has marks, but no standard")
    }
  }

  warnings
}

// If a director sends a bib number as the id, one athlete's mark can take the place of another's.
fn shared_ids(counted: [Performance]) -> List<Text> {
  var first_by_id = Map<Text, Text>(), seen = Set<(Text, Text)>(), warnings = List<Text>()
  for performance in counted {
    Performance { athlete_id, athlete, .. } = performance
    if not seen.add((athlete_id.key, athlete.key)) { continue }
    if first_by_id.get(athlete_id.key) is some(first) {
      warnings.push("{first} and {athlete} share the id {athlete_id}, so they count as one athlete")
    } else {
      first_by_id[athlete_id.key] = athlete.written
    }
  }

  warnings
}
