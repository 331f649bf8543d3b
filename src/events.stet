// The events of track and field: their names, which way is better, and which the wind helps.
import unicode
import ./marks { Mark }

pub type Metres = Int where it > 0

pub table Race | suffix: Str     | abbreviation: Str {
  flat         | ""              | ""
  hurdles      | " hurdles"      | "h"
  steeplechase | " steeplechase" | "sc"
  walk         | " walk"         | "racewalk"
}

pub table FieldEvent | title: Str    | abbreviation: Str {
  high_jump          | "high jump"   | "hj"
  pole_vault         | "pole vault"  | "pv"
  long_jump          | "long jump"   | "lj"
  triple_jump        | "triple jump" | "tj"
  shot_put           | "shot put"    | "sp"
  discus             | "discus"      | "dt"
  hammer             | "hammer"      | "ht"
  javelin            | "javelin"     | "jt"
}

pub type Event = track(Race, Metres) | mile | field(FieldEvent)

pub Event is Shown {
  fn text(self) -> Text {
    match self {
      :track(race, metres) => "{metres}m{race.suffix}"
      :mile => "mile"
      :field(event) => event.title
    }
  }
}

pub Event is FromText {
  misfit = "must be an individual track or field event, such as 800m or long jump"

  // Reads a name such as "10,000 m", "110mH", "Discus Throw" or "LJ".
  fn read(written: Str) -> Event? {
    name = squeezed(written)
    if name == "mile" { return :mile }
    for event in FieldEvent.all {
      if name.trim_suffix("throw") == squeezed(event.title) or name == event.abbreviation {
        return :field(event)
      }
    }

    digits_end = name.skip(0, ascii_set("0123456789"))
    metres = try Metres.of(try name[..digits_end].parse_digits(10))
    kind = name[digits_end..].trim_prefix("m")
    race = try Race.all.first_where(race => kind == race.suffix.trim() or kind == race.abbreviation)
    :track(race, metres)
  }
}

fn squeezed(name: Str) -> Text { unicode.words(name).join("").lower_ascii().replace(",", "") }

// These are the events for which World Athletics requires a wind reading.
pub fn Event.is_wind_affected(self) -> Bool {
  match self {
    :track(_, metres) => metres <= 200
    :mile => false
    :field(event) => event is :long_jump | :triple_jump
  }
}

// The same rule for the claims, which don't rely on the code above.
pub spec fn needs_reading(event: Event) -> Bool {
  event is :field(:long_jump | :triple_jump) or (event is :track(_, metres) and metres <= 200)
}

// A distance or a height never has minutes.
pub fn Event.read_mark(self, written: Str) -> Mark? {
  claim if result is some(mark) {
    mark.text() == written and mark.hundredths == marks.worth(written)
  }

  claim (result is not none)
    == (Mark.read(written) is some(mark) and (self is not :field(_) or mark.notation is :plain))

  proof marks.a_mark_is_written_back_as_it_was_read(written)
  proof marks.a_mark_is_worth_what_was_written(written)
  mark = try Mark.read(written)
  if self is :field(_) and mark.notation is :with_minutes { none } else { mark }
}

// Says what's wrong with a text that `read_mark` refuses.
pub fn Event.mark_misfit(self) -> Str {
  match self {
    :track(_, _) | :mile => "must be a time, such as 10.21 or 1:52.34"
    :field(_) => "must be in metres, such as 7.81"
  }
}

pub fn Event.is_as_good(self, mark: Mark, other: Mark) -> Bool {
  match self {
    :track(_, _) | :mile => mark.hundredths <= other.hundredths
    :field(_) => mark.hundredths >= other.hundredths
  }
}
