// The statistician's own rulings, which strike results.
import json { Json }
import ./results { Performance }
import ./terms { Terms, fits }

pub data Ruling { number: Int, is_in_force: Bool, terms: Terms }

pub fn Ruling.count_covered(self, performances: [Performance]) -> Int {
  claim result == performances.count(performance => fits(performance, @terms))

  performances.count(performance => @terms.covers(performance))
}

// A ruling that's cancelled stays here, so that its number isn't reused.
pub type Register { pub readonly rulings: List<Ruling> }
  claim every at, ruling in @rulings { ruling.number == at + 1 }

Register is Json { is_saved = true }

pub data NotInForce { number: Int }

pub fn Register.new() -> Register { Register { rulings: [] } }

// Makes a ruling, and returns it.
pub fn Register.strike(edit self, terms: Terms) -> Ruling {
  claim @rulings == old @rulings + [result] and result.is_in_force and result.terms == terms
  claim every earlier in old @rulings { 1 <= earlier.number < result.number }

  ruling = Ruling { number: @rulings.size + 1, is_in_force: true, terms }
  @rulings.push(ruling)
  ruling
}

// Cancels a ruling, and returns it.
pub fn Register.restore(edit self, number: Int) -> Ruling {
  claim succeeds == any ruling in old @rulings { ruling.is_in_force and ruling.number == number }
  claim if succeeds { result.number == number and @rulings.has(result) }
  claim @rulings.size == (old @rulings).size
  claim every at, was in old @rulings {
    @rulings[at] == Ruling { ..was, is_in_force: was.is_in_force and was.number != number }
  }

  at = @rulings.find_where(ruling => ruling.is_in_force and ruling.number == number)
    else fail NotInForce { number }
  @rulings[at].is_in_force = false
  @rulings[at]
}

// Returns the lowest ruling in force that covers a result.
pub fn Register.ruling_on(self, performance: Performance) -> read Ruling? {
  claim (result is not none) == is_struck(self, performance)
  claim if result is some(lowest) {
    @rulings.has(lowest) and strikes(lowest, performance) and every ruling in @rulings {
      if strikes(ruling, performance) { lowest.number <= ruling.number }
    }
  }

  @rulings.first_where(ruling => ruling.is_in_force and ruling.terms.covers(performance))
}

// Leaves out the struck results. The rest keep their order, which settles ties.
pub fn Register.unstruck(self, performances: [Performance]) -> List<Performance> {
  claim result == performances.filter(performance => not is_struck(self, performance))

  performances.filter(performance => @ruling_on(performance) is none)
}

pub fn Register.encode(self) -> List<u8> { (json.pretty(json.encode(self)) + "\n").into_bytes() }

pub fn decode(saved: [u8]) -> Register { json.decode_saved<Register>(saved) }

// The claims use these terms.
pub spec fn strikes(ruling: Ruling, performance: Performance) -> Bool {
  ruling.is_in_force and fits(performance, ruling.terms)
}

pub spec fn is_struck(register: Register, performance: Performance) -> Bool {
  any ruling in register.rulings { strikes(ruling, performance) }
}
