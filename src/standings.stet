// Each athlete's best counted mark in each event, and who has qualified.
import ./eligibility { counts }
import ./events { Event }
import ./marks { Mark }
import ./names { is_number }
import ./results { MeetResult }
import ./season { Contest, Season }

// One athlete in one contest.
pub data Entry { athlete_key: Text, contest: Contest }

fn entry_of(meet_result: MeetResult) -> Entry {
  Entry { athlete_key: meet_result.athlete_id.key, contest: meet_result.contest() }
}

// The claims use these terms, which share no helper with the code.
pub spec fn same_entry(a: MeetResult, b: MeetResult) -> Bool {
  a.athlete_id.key == b.athlete_id.key and a.category.key == b.category.key and a.event == b.event
}

pub spec fn no_worse(event: Event, mark: Mark, other: Mark) -> Bool {
  if event is :field(_) {
    mark.hundredths >= other.hundredths
  } else {
    mark.hundredths <= other.hundredths
  }
}

// Whether the list has a mark by the same athlete in the same contest that's at least as good.
pub spec fn is_matched(meet_result: MeetResult, list: [MeetResult]) -> Bool {
  any other in list {
    same_entry(other, meet_result) and no_worse(meet_result.event, other.mark, meet_result.mark)
  }
}

pub spec fn has_no_entry_twice(list: [MeetResult]) -> Bool {
  every i in 0..list.size {
    every j in 0..i { not same_entry(list[i], list[j]) }
  }
}

// This goes by what the ids are worth as they were sent, and not by their keys.
pub spec fn has_no_number_twice(list: [MeetResult]) -> Bool {
  every i in 0..list.size {
    every j in 0..i {
      list[i].category.key != list[j].category.key
        or list[i].event != list[j].event
        or not same_number(list[i].athlete_id.written, list[j].athlete_id.written)
    }
  }
}

spec fn same_number(a: [u8], b: [u8]) -> Bool {
  is_number(a) and is_number(b) and value_of_digits(a, 10) == value_of_digits(b, 10)
}

// Whether a result has a better mark than another, or an equal one from an earlier day.
pub spec fn outranks(a: MeetResult, b: MeetResult) -> Bool {
  if a.mark.hundredths == b.mark.hundredths {
    a.date < b.date
  } else {
    no_worse(a.event, a.mark, b.mark)
  }
}

// Whether a result outranks its athlete's other counted ones in the contest, or ties and came
// first.
pub spec fn wins_its_entry(season: Season, meet_results: [MeetResult], best: MeetResult) -> Bool {
  every at, other in meet_results {
    if counts(season, other) and same_entry(other, best) {
      outranks(best, other) or (not outranks(other, best) and meet_results[..at + 1].has(best))
    }
  }
}

// Returns each athlete's best counted mark in each contest. Of two equal marks, it's the earlier.
pub fn best_marks(season: Season, meet_results: [MeetResult]) -> List<MeetResult> {
  claim every best in result { meet_results.has(best) and counts(season, best) }
  claim every meet_result in meet_results {
    if counts(season, meet_result) { is_matched(meet_result, result) }
  }

  claim has_no_entry_twice(result) and has_no_number_twice(result)
  claim every best in result { wins_its_entry(season, meet_results, best) }

  var bests = Map<Entry, MeetResult>()
  for at, meet_result in meet_results {
    invariant every entry, best in bests { entry == entry_of(best) }
    invariant every _, best in bests { meet_results[..at].has(best) and counts(season, best) }
    invariant every _, best in bests { wins_its_entry(season, meet_results[..at], best) }

    // No counted mark so far beats the best that's kept for its entry.
    invariant every done in meet_results[..at] {
      if counts(season, done) {
        bests.get(entry_of(done)) is some(best) and no_worse(done.event, best.mark, done.mark)
      }
    }

    if eligibility.refusal(season, meet_result) is not none { continue }
    entry = entry_of(meet_result)
    if bests.get(entry) is some(best) and not replaces(meet_result, best) { continue }
    bests[entry] = meet_result
  }

  bests.values()
}

fn replaces(challenger: MeetResult, best: MeetResult) -> Bool {
  if challenger.mark.hundredths == best.mark.hundredths { return challenger.date < best.date }
  challenger.event.is_as_good(challenger.mark, best.mark)
}

// Whatever is added, and in whatever order, every best mark is kept or bettered.
pub proof fn more_results_never_make_a_best_worse(
  season: Season,
  before: [MeetResult],
  after: [MeetResult],
) {
  require every meet_result in before { after.has(meet_result) }

  claim every best in best_marks(season, before) { is_matched(best, best_marks(season, after)) }
}

pub spec fn is_qualifying(season: Season, meet_result: MeetResult) -> Bool {
  contest = Contest { category_key: meet_result.category.key, event: meet_result.event }
  counts(season, meet_result)
    and season.standards.get(contest) is some(standard)
    and no_worse(meet_result.event, meet_result.mark, standard)
}

// Returns the best marks that equal or better their contest's standard.
pub fn qualifiers(season: Season, meet_results: [MeetResult]) -> List<MeetResult> {
  claim every listed in result { meet_results.has(listed) and is_qualifying(season, listed) }
  claim every meet_result in meet_results {
    if is_qualifying(season, meet_result) { is_matched(meet_result, result) }
  }

  claim has_no_entry_twice(result) and has_no_number_twice(result)
  claim every listed in result { wins_its_entry(season, meet_results, listed) }

  best_marks(season, meet_results).filter(best => meets_standard(season, best))
}

// So `bests` says "yes" beside just the marks that `list` shows.
pub proof fn the_qualifiers_are_the_best_marks_that_qualify(
  season: Season,
  meet_results: [MeetResult],
) {
  claim qualifiers(season, meet_results)
    == best_marks(season, meet_results).filter(best => is_qualifying(season, best))
}

// Returns the marks in one list whose athletes aren't in the other for that contest.
pub fn only_in(listed: [MeetResult], others: [MeetResult]) -> List<MeetResult> {
  claim every best: MeetResult {
    result.has(best) == (listed.has(best) and every other in others { not same_entry(best, other) })
  }

  entries = Set.of(others.map(other => entry_of(other)))
  listed.filter(best => not entries.has(entry_of(best)))
}

pub fn meets_standard(season: Season, meet_result: MeetResult) -> Bool {
  season.standards.get(meet_result.contest()) is some(standard)
    and meet_result.event.is_as_good(meet_result.mark, standard)
}
