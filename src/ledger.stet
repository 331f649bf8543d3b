// Every result that counted when it was read, or would have but for a ruling. The best marks are
// worked out from these on each run, and aren't saved, so that a mark that's struck or a meet that
// loses its sanction gives way to the athlete's next best.
import json { Json }
import ./results { Performance }

// It's a set, so reading the same mail again adds nothing.
pub type Ledger { results: Set<Performance> }

Ledger is Json { is_saved = true }

pub fn Ledger.new() -> Ledger { Ledger { results: Set() } }

pub fn Ledger.performances(self) -> List<Performance> {
  claim every performance: Performance { result.has(performance) == @results.has(performance) }

  @results.keys()
}

// Returns how many of the results are new. Those go at the end.
pub fn Ledger.add(edit self, performances: [Performance]) -> Int {
  claim every performance: Performance {
    @results.has(performance) == ((old @results).has(performance) or performances.has(performance))
  }

  size_before = @results.size
  @results.extend(performances)
  @results.size - size_before
}

pub fn Ledger.encode(self) -> List<u8> { (json.pretty(json.encode(self)) + "\n").into_bytes() }

// `saved` is none if there's no file yet.
pub fn decode(saved: [u8]?) -> Ledger {
  if saved is some(bytes) { json.decode_saved<Ledger>(bytes) } else { Ledger.new() }
}
