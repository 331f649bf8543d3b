import ./helpers { result_of, register_of, sample_calendar, terms_of }
import ./names

fn results() -> List<MeetResult> {
  [
    "Open,2027-05-01,1,Bo,W,HJ,1.70,",
    "Cup,2027-06-12,1,Bo,W,HJ,1.75,",
    "Cup,2027-06-12,2,Cy,W,HJ,1.80,",
  ].map(row => result_of(row))
}

test "a result stays struck until every ruling that covers it is cancelled" {
  var register = register_of(["--meet Cup", "--athlete 2"])
  expect register.unstruck(sample_calendar(), results()) == results()[..1]
  expect register.ruling_on(sample_calendar(), results()[2])?.number == 1

  _ = register.restore(1)
  expect register.unstruck(sample_calendar(), results()) == results()[..2]
  expect register.ruling_on(sample_calendar(), results()[2])?.number == 2

  _ = register.restore(2)
  expect register.unstruck(sample_calendar(), results()) == results()
}

test "a ruling covers a meet under any name that it has on the result's date" {
  calendar = season.read_calendar("""
    meet,date,also
    Open,2027-05-01,RO
    Open,2027-05-01,Club Meet
    Open,2027-05-02,
    Relays,2027-05-01,
    Cup,2027-06-12,Club Meet
    """)
  saved = [
    "Open,2027-05-01",
    "ro,2027-05-01",
    "Club Meet,2027-05-01",
    "Open,2027-05-02",
    "RO,2027-05-02",
    "Relays,2027-05-01",
    "Cup,2027-06-12",
    "Club Meet,2027-06-12",
  ].map(day => result_of("{day},1,Bo,W,HJ,1.70,"))

  // There's an x for each result that's struck.
  (meet, struck) = each(
    ("open", "xxxx...."),
    ("RO", "xxx.x..."),
    (`"club  meet"`, "xxx...xx"),
    ("Relays", ".....x.."),
    ("Cup", "......xx"),
    ("Fete", "........"),
  )
  register = register_of(["--meet {meet}"])
  for at, meet_result in saved {
    expect (register.ruling_on(calendar, meet_result) is not none) == (struck[at] == 'x')
  }

  expect count_covered(register.rulings, calendar, saved) == [struck.count("x")]
}

test "no number is reused, even after the last ruling is cancelled and the rest are saved" {
  var register = register_of(["--meet Cup", "--athlete 2"])
  _ = register.restore(2)
  register = decode(register.encode())
  expect register.strike(terms_of("--athlete 2 --reason again")).number == 3
}

test "only a ruling in force can be cancelled" {
  var register = register_of(["--meet Cup", "--athlete 2"])
  _ = register.restore(1)
  expect register.restore(each(Int.min_value(), -1, 0, 1, 3)) fails NotInForce { .. }
}

const saved_by_first_version = `{"rulings":[{"number":1,"is_in_force":true,"terms":{"reason":"slip","athlete":"01","meet":"Cup","category":"W","event":"HJ","mark":"1.75","from":"2027-06-01","to":"2027-06-30"}}]}`

expect decode(saved_by_first_version).unstruck(sample_calendar(), results())
  == [results()[0], results()[2]]

test "a damaged file isn't taken for an empty register" {
  expect decode(each("", `{}`, `[]`, `{"rulings":[`, `{"rulings":[{}]}`)) fails json.Error { .. }
}

test "a saved ruling that strike couldn't have made is refused" {
  (right, wrong) = each(
    (`"number":1`, `"number":2`),
    (`"is_in_force":true,`, ""),
    ("category", "categry"),
    (`"athlete":"01","meet":"Cup",`, ""),
    (`"event":"HJ",`, ""),
    ("1.75", "1.7"),
    ("06-01", "07-01"),
    ("slip", " "),
    ("slip", `a\nb`),
  )
  expect decode(saved_by_first_version.replace(right, wrong)) fails json.Error { .. }
}

// One ruling that didn't read back would stop every command.
test "whatever the statistician types reads back" (text: Text) {
  reason = terms.Typed<names.Name>.read("{text}\u{1}") else return
  athlete = terms.Typed<names.AthleteId>.read(text)
  var register = Register.new()
  _ = register.strike(Terms { ..terms_of("--meet a --reason b"), reason, athlete, meet: reason })
  expect decode(register.encode()).rulings == register.rulings
}
