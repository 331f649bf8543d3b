// Every result that counted when it was read, or would have but for a ruling. The best marks are
// worked out from these on each run, and aren't saved, so that a mark that's struck or a meet that
// loses its sanction gives way to the athlete's next best.
import json { Json }
import ./results { MeetResult }

// It's a set, so reading the same mail again adds nothing.
pub type Ledger { results: Set<MeetResult> }

Ledger is Json { is_saved = true }

pub fn Ledger.new() -> Ledger { Ledger { results: Set() } }

pub fn Ledger.meet_results(self) -> List<MeetResult> {
  claim every meet_result: MeetResult { result.has(meet_result) == @results.has(meet_result) }

  @results.keys()
}

// Returns how many of the results are new. Those go at the end.
pub fn Ledger.add(edit self, meet_results: [MeetResult]) -> Int {
  claim every meet_result: MeetResult {
    @results.has(meet_result) == ((old @results).has(meet_result) or meet_results.has(meet_result))
  }

  size_before = @results.size
  @results.extend(meet_results)
  @results.size - size_before
}

pub fn Ledger.encode(self) -> List<u8> { (json.pretty(json.encode(self)) + "\n").into_bytes() }

// `saved` is none if there's no file yet.
pub fn decode(saved: [u8]?) -> Ledger {
  if saved is some(bytes) { json.decode_saved<Ledger>(bytes) } else { Ledger.new() }
}
