// The statistician's own rulings, which strike results.
import json { Json }
import ./eligibility
import ./meets { Calendar, is_same_meet }
import ./names { Name }
import ./results { MeetResult }
import ./season { Season }
import ./standings { best_marks, is_matched }
import ./terms { Terms, fits }

pub data Ruling { number: Int, is_in_force: Bool, terms: Terms }

// Returns how many of the results each ruling covers.
pub fn count_covered(
  rulings: [Ruling],
  calendar: Calendar,
  meet_results: [MeetResult],
) -> List<Int> {
  claim result.size == rulings.size and every at, ruling in rulings {
    result[at] == meet_results.count(meet_result => fits(calendar, meet_result, ruling.terms))
  }

  var counts = List.filled(rulings.size, 0)
  for meet_result in meet_results {
    meet_names = calendar.names_of(meet_result.meet, meet_result.date)
    for at, ruling in rulings {
      if ruling.terms.covers(meet_result, meet_names) { counts[at] += 1 }
    }
  }

  counts
}

// A ruling that's cancelled stays here, so that its number isn't reused.
pub type Register { pub readonly rulings: List<Ruling> }
  claim every at, ruling in @rulings { ruling.number == at + 1 }

Register is Json { is_saved = true }

pub data NotInForce { number: Int }

pub fn Register.new() -> Register { Register { rulings: [] } }

// Makes a ruling, and returns it.
pub fn Register.strike(edit self, terms: Terms) -> Ruling {
  claim @rulings == old @rulings + [result] and result.is_in_force and result.terms == terms
  claim every earlier in old @rulings { 1 <= earlier.number < result.number }

  ruling = Ruling { number: @rulings.size + 1, is_in_force: true, terms }
  @rulings.push(ruling)
  ruling
}

// Cancels a ruling, and returns it.
pub fn Register.restore(edit self, number: Int) -> Ruling {
  claim succeeds == any ruling in old @rulings { ruling.is_in_force and ruling.number == number }
  claim if succeeds { result.number == number and @rulings.has(result) }
  claim @rulings.size == (old @rulings).size
  claim every at, was in old @rulings {
    @rulings[at] == Ruling { ..was, is_in_force: was.is_in_force and was.number != number }
  }

  at = @rulings.find_where(ruling => ruling.is_in_force and ruling.number == number)
    else fail NotInForce { number }
  @rulings[at].is_in_force = false
  @rulings[at]
}

// Returns the lowest ruling in force that covers a result.
pub fn Register.ruling_on(self, calendar: Calendar, meet_result: MeetResult) -> read Ruling? {
  claim (result is not none) == is_struck(self, calendar, meet_result)
  claim if result is some(lowest) {
    @rulings.has(lowest) and strikes(lowest, calendar, meet_result) and every ruling in @rulings {
      if strikes(ruling, calendar, meet_result) { lowest.number <= ruling.number }
    }
  }

  meet_names = calendar.names_of(meet_result.meet, meet_result.date)
  @rulings.first_where(
    ruling => ruling.is_in_force and ruling.terms.covers(meet_result, meet_names)
  )
}

// Leaves out the struck results. The rest keep their order, which settles ties.
pub fn Register.unstruck(
  self,
  calendar: Calendar,
  take meet_results: List<MeetResult>,
) -> List<MeetResult> {
  claim result
    == (old meet_results).filter(meet_result => not is_struck(self, calendar, meet_result))

  meet_results.retain(meet_result => @ruling_on(calendar, meet_result) is none)
  meet_results
}

// A ruling takes nobody's place in the list unless it covers their result.
pub proof fn a_ruling_touches_no_other_result(
  season: Season,
  register: Register,
  saved: [MeetResult],
) {
  spec bests = best_marks(season, register.unstruck(season.calendar, saved))
  claim every best in bests {
    saved.has(best) and not is_struck(register, season.calendar, best)
  }

  claim every meet_result in saved {
    if eligibility.counts(season, meet_result)
        and not is_struck(register, season.calendar, meet_result) {
      is_matched(meet_result, bests)
    }
  }
}

// Mailing a struck result under another of its meet's names doesn't bring it back.
pub proof fn no_other_name_escapes_a_ruling(
  calendar: Calendar,
  register: Register,
  struck: MeetResult,
  name: Name,
) {
  require is_struck(register, calendar, struck)
  require is_same_meet(calendar, name, struck.meet, struck.date)

  claim is_struck(register, calendar, MeetResult { ..struck, meet: name })
}

pub proof fn mail_alone_never_makes_a_best_worse(
  season: Season,
  register: Register,
  before: [MeetResult],
  after: [MeetResult],
) {
  require every meet_result in before { after.has(meet_result) }

  claim every best in best_marks(season, register.unstruck(season.calendar, before)) {
    is_matched(best, best_marks(season, register.unstruck(season.calendar, after)))
  }

  // A result that's unstruck before is unstruck after, so the rule without rulings applies.
  standings.more_results_never_make_a_best_worse(
    season,
    register.unstruck(season.calendar, before),
    register.unstruck(season.calendar, after),
  )
}

// So a ruling that's been cancelled might as well never have been made, whatever came after it.
pub proof fn only_the_terms_in_force_matter(
  a: Register,
  b: Register,
  calendar: Calendar,
  saved: [MeetResult],
) {
  require every terms: Terms { has_in_force(a, terms) == has_in_force(b, terms) }

  claim a.unstruck(calendar, saved) == b.unstruck(calendar, saved)

  prove every meet_result in saved {
    is_struck(a, calendar, meet_result) == is_struck(b, calendar, meet_result)
  }
}

pub fn Register.encode(self) -> List<u8> { (json.pretty(json.encode(self)) + "\n").into_bytes() }

// `saved` is none if there's no file yet.
pub fn decode(saved: [u8]?) -> Register {
  if saved is some(bytes) { json.decode_saved<Register>(bytes) } else { Register.new() }
}

// The claims use these terms.
pub spec fn strikes(ruling: Ruling, calendar: Calendar, meet_result: MeetResult) -> Bool {
  ruling.is_in_force and fits(calendar, meet_result, ruling.terms)
}

pub spec fn has_in_force(register: Register, terms: Terms) -> Bool {
  any ruling in register.rulings { ruling.is_in_force and ruling.terms == terms }
}

pub spec fn is_struck(register: Register, calendar: Calendar, meet_result: MeetResult) -> Bool {
  any ruling in register.rulings { strikes(ruling, calendar, meet_result) }
}
