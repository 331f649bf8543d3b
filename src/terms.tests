import ./helpers { result_of, terms_of }

fn covers_the_race(options: Str) -> Bool {
  race = result_of("Spring Open,2027-05-02,201,Al,U20 M,800m,1:52.00,")
  terms_of("--reason slip {options}").covers(race, Calendar.new().names_of(race.meet, race.date))
}

test "each option matches as it does in a director's file" {
  option = each(
    "",
    "--category ' u20  m'",
    "--event '800 M'",
    "--event 800m --mark 112.00",
    "--event 800m --mark ' 1:52.00 '",
    "--from 2027-05-02 --to 2027-05-02",
    "--from 0001-01-01",
    "--to 9999-12-31",
  )
  expect covers_the_race("{each("--athlete 0201", "--meet 'spring  OPEN'")} {option}")
}

test "one option that doesn't fit leaves a result alone" {
  expect not covers_the_race(
    each(
      "--athlete 2010",
      "--athlete Al",
      "--meet Spring",
      "--athlete 201 --meet Cup",
      "--athlete 202 --meet 'Spring Open'",
      "--athlete 201 --category M",
      "--athlete 201 --event '800m walk'",
      "--athlete 201 --event 800m --mark 1:52.01",
      "--athlete 201 --event 800m --mark 1.52",
      "--athlete 201 --from 2027-05-03",
      "--athlete 201 --to 2027-05-01",
    )
  )
}

fn refusal_of(options: Str) -> Text {
  _ = terms_of(options) catch e { return "{e}" }
  "accepted"
}

test "options that don't make a ruling together are refused" {
  (options, message) = each(
    ("--event LJ --category M", "a ruling needs --athlete or --meet"),
    ("--athlete 1 --mark 7.81", "--mark needs --event"),
    (
      "--athlete 1 --event LJ --mark 1:52.00",
      "--mark must be in metres for that event, such as 7.81",
    ),
    ("--athlete 1 --from 2027-05-02 --to 2027-05-01", "--from is after --to"),
  )
  expect refusal_of("--reason slip {options}") == message
}

const good_values: [(Str, Str)] = [
  ("reason", "slip"),
  ("athlete", "1"),
  ("meet", "Open"),
  ("category", "M"),
  ("event", "LJ"),
  ("mark", "7.81"),
  ("from", "2027-05-01"),
  ("to", "2027-05-02"),
]

// Gives every option a good value, except for one, where @ stands for the good value.
fn all_options(name: Str, value: Str) -> Text {
  good_values
    .map(((option, good)) => {
      "--{option} '{if option == name { value.replace("@", good) } else { good }}'"
    })
    .join(" ")
}

expect refusal_of(all_options("", "")) == "accepted"

test "a value that's blank, has a line break or isn't UTF-8 is refused" {
  (name, _) = each(good_values)
  value =
    each("", " \t\u{a0}", "@\n", "\r@", "@\n@", system.decode_file_name(concat(["@", [0xfc]])))
  expect refusal_of(all_options(name, value)).starts_with("--{name}")
}

test "a value that can't be read is refused" {
  (name, value) = each(
    ("event", "marathon"),
    ("mark", "7.8"),
    ("mark", "0.00"),
    ("from", "1/5/27"),
    ("to", "2027-06-31"),
  )
  expect refusal_of(all_options(name, value)).starts_with("--{name}")
}
