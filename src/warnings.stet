// Things about the saved results that could keep an athlete off the list without anyone noticing.
import ./eligibility
import ./results { Performance }
import ./season { Contest, Season }

pub fn find(season: Season, saved: [Performance]) -> List<Text> {
  var warnings = List<Text>(), counted = List<Performance>()
  for performance in saved {
    match eligibility.refusal(season, performance) {
      some(refusal) =>
        warnings.push("a saved mark no longer counts: {refusal.explain(performance)}")
      none => counted.push(performance)
    }
  }

  warnings + missing_standards(season, counted) + shared_ids(counted)
}

// The cause is often a director who writes "Women" where the standards say "W".
fn missing_standards(season: Season, counted: [Performance]) -> List<Text> {
  var seen = Set<Contest>(), warnings = List<Text>()
  for performance in counted {
    contest = performance.contest()
    if not season.standards.has(contest) and seen.add(contest) {
      warnings.push("{performance.category} {performance.event} has marks, but no standard")
    }
  }

  warnings
}

// If a director sends a bib number as the id, one athlete's mark can take the place of another's.
fn shared_ids(counted: [Performance]) -> List<Text> {
  var first_by_id = Map<Text, Text>(), seen = Set<(Text, Text)>(), warnings = List<Text>()
  for performance in counted {
    Performance { athlete_id, athlete, .. } = performance
    if not seen.add((athlete_id.key, athlete.key)) { continue }
    if first_by_id.get(athlete_id.key) is some(first) {
      warnings.push("{first} and {athlete} share the id {athlete_id}, so they count as one athlete")
    } else {
      first_by_id[athlete_id.key] = athlete.written
    }
  }

  warnings
}
