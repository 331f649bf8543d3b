fn event(name: Str) -> Event { Event.read(name) else panic("{name} isn't an event") }

fn mark(written: Str) -> Mark { Mark.read(written) else panic("{written} isn't a mark") }

test "an event has several spellings" {
  expect Event.read(each("100m", "100 M", "100")) == :track(:flat, 100)
  expect Event.read("10,000 m") == :track(:flat, 10_000)
  expect Event.read(each("110mH", "110m Hurdles", "110h")) == :track(:hurdles, 110)
  expect Event.read(each("3000mSC", "3000m steeplechase")) == :track(:steeplechase, 3000)
  expect Event.read(each("5000m walk", "5000m Race Walk")) == :track(:walk, 5000)
  expect Event.read(each("Long Jump", "LJ")) == :field(:long_jump)
  expect Event.read(each("Discus", "discus throw", "DT")) == :field(:discus)
}

test "an event's name may have any kind of space" {
  space = each("\u{a0}", "\u{202f}", "\t")
  expect Event.read("long{space}jump") == :field(:long_jump)
  expect Event.read("10{space}000{space}m") == :track(:flat, 10_000)
}

test "each field event is known by its name and its abbreviation" {
  expect ["HJ", "PV", "LJ", "TJ", "SP", "DT", "HT", "JT"].map(short => event(short).text()) == [
    "high jump", "pole vault", "long jump", "triple jump", "shot put", "discus", "hammer",
    "javelin",
  ]
}

test "anything else isn't an event" {
  expect Event.read(each("", "m", "0m", "4x100m", "5km", "100m W", "100é", "decathlon")) is none
}

test "an event's name reads back" (original: Event) { expect Event.read("{original}") == original }

test "the wind affects races up to 200m and the horizontal jumps" {
  for name in ["60m", "100m", "200m", "100mH", "110mH", "LJ", "TJ"] {
    expect event(name).is_wind_affected()
  }

  for name in ["201m", "400m", "400mH", "mile", "HJ", "PV", "SP", "DT", "HT", "JT"] {
    expect not event(name).is_wind_affected()
  }
}

test "a lower time is better, and a higher distance or height" {
  race = event(each("800m", "mile"))
  expect race.is_as_good(mark("1:52.34"), mark("112.34"))
  expect race.is_as_good(mark("1:52.34"), mark("1:52.35"))
  expect not race.is_as_good(mark("1:52.35"), mark("1:52.34"))

  field = event(each("LJ", "HJ"))
  expect field.is_as_good(mark("2.01"), mark("2.01"))
  expect field.is_as_good(mark("2.02"), mark("2.01"))
  expect not field.is_as_good(mark("2.01"), mark("2.02"))
}

expect event("javelin").read_mark("1:02.34") is none
expect event("400mH").read_mark("1:02.34") == mark("1:02.34")
