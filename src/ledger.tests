import time
import ./events { Event }
import ./helpers { result_of }
import ./marks { Mark }
import ./names { AthleteId, Name }
import ./winds { Wind }

fn sprint() -> MeetResult { result_of("Open,2027-05-01,A1,Zoë Li,W,100,11.50,-0.4") }

fn race() -> MeetResult {
  result_of("Cup,2027-06-12,2,\"Cy \"\"C\"\" O\",W,800m,2:05.10,")
}

test "a result is only added once" {
  var ledger = Ledger.new()
  expect ledger.add([sprint(), sprint()]) == 1
  expect ledger.add([race(), sprint()]) == 1
  expect ledger.meet_results() == [sprint(), race()]
}

// Of two equal marks on one day, the first is kept.
test "results stay in the order in which they arrived, even after a save" {
  (first, second) = each((sprint(), race()), (race(), sprint()))
  var ledger = Ledger.new()
  _ = ledger.add([first])
  _ = ledger.add([second, first])
  expect decode(ledger.encode()).meet_results() == [first, second]
}

const saved_by_first_version = `{"results":[{"sender":"ann@example.org","meet":"Open","date":"2027-05-01","athlete_id":"A1","athlete":"Zoë Li","category":"W","event":"100m","mark":"11.50","wind":-0.4}]}`

expect decode(saved_by_first_version).meet_results() == [sprint()]

test "a saved result that's been edited is refused, and not guessed at" {
  (right, wrong) = each(("wind", "wnd"), ("-0.4", "2.04"), ("11.50", "11.5"), ("100m", "dash"))
  expect decode(saved_by_first_version.replace(right, wrong)) fails json.Error { .. }
}

test "a ledger reads back as it was saved" {
  var ledger = Ledger.new()
  _ = ledger.add([sprint(), race()])
  expect decode(ledger.encode()).meet_results() == [sprint(), race()]
}

test "a damaged file isn't taken for an empty ledger" {
  expect decode(each("", `{}`, `{"results":[`, `{"results":[{}]}`)) fails json.Error { .. }
}

test "an id reads back as it was sent, with its leading zeros" {
  written = each("0101", "000", "A01")
  var ledger = Ledger.new()
  _ = ledger.add([result_of("Open,2027-05-01,{written},Bo,W,HJ,1.70,")])
  expect decode(ledger.encode()).meet_results() is [saved] and saved.athlete_id.written == written
}

// Ids used to be saved as names.
test "any name can be read as an id" (text: Text) {
  expect AthleteId.read(text)?.written == Name.read(text)?.written
}

// One result that didn't read back would lock the statistician out of all the others.
test "whatever a director writes reads back" (
  text: Text,
  date: time.Date,
  event: Event,
  mark: Mark,
  wind: Wind?,
) {
  name = Name.read("{text}\u{0}") else panic("that isn't blank")
  original = MeetResult { ..sprint(), meet: name, athlete: name, date, event, mark, wind }
  var ledger = Ledger.new()
  _ = ledger.add([original])
  expect decode(ledger.encode()).meet_results() == [original]
}
