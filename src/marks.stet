// Marks: times, distances and heights, and how they're written.

// Whole hundredths of a second, or whole centimetres. Nobody runs a race in no time, so a results
// program's 0.00 isn't a mark.
pub type Hundredths = Int where it > 0

// 62.34 and 1:02.34 are both in use for the same time, so a mark remembers how it was written.
pub type Notation = plain | with_minutes

pub data Mark { hundredths: Hundredths, notation: Notation = :plain }

pub Mark is Shown {
  fn text(self) -> Text {
    whole = @hundredths / 100
    fraction = two_digits(@hundredths % 100)
    match @notation {
      :plain => "{whole}.{fraction}"
      :with_minutes => "{whole / 60}:{two_digits(whole % 60)}.{fraction}"
    }
  }
}

pub Mark is FromText {
  // Reads a mark such as 7.81 or 1:52.34. It needs both decimal places, since 10.9 may be a hand
  // time, which doesn't compare with 10.90.
  fn read(written: Str) -> Mark? {
    (whole, fraction) = try split_last_pair(written, '.')
    if split_last_pair(whole, ':') is some((minutes, seconds)) {
      if seconds >= 60 { return none }
      hundredths = try total(try read_number(minutes), 6000, seconds * 100 + fraction)
      return Mark { hundredths, notation: :with_minutes }
    }

    Mark { hundredths: try total(try read_number(whole), 100, fraction) }
  }
}

// Returns `count * unit + rest`, or none if that's zero or too large.
fn total(count: Int, unit: Int, rest: Int) -> Hundredths? {
  product = try count.checked_mul(unit)
  Hundredths.of(try product.checked_add(rest))
}

type Pair = Int where 0 <= it <= 99

fn two_digits(pair: Pair) -> Text { pair.zero_pad(2) }

// Splits a text that ends with the separator and two digits into what's before and their value.
fn split_last_pair(written: [u8], separator: u8) -> ([u8], Pair)? {
  claim if result is some((before, pair)) { written == before + [separator] + zero_padded(pair, 2) }

  [.., found, tens, ones] = written else return none
  if found != separator or not tens.is_digit() or not ones.is_digit() { return none }
  (written[..written.size - 3], Int(tens - '0') * 10 + Int(ones - '0'))
}

// A leading zero is refused, because it wouldn't be written back.
fn read_number(digits: [u8]) -> Int? {
  claim if result is some(number) { digits == decimal(number) }

  proof one_decimal(digits)
  if digits.size > 1 and digits[0] == '0' { return none }
  digits.parse_digits(10)
}

pub proof fn a_mark_is_written_back_as_it_was_read(written: Str) {
  claim if Mark.read(written) is some(mark) { mark.text() == written }
}

pub proof fn every_mark_reads_back(mark: Mark) { claim Mark.read(mark.text()) == mark }

// What a written mark is worth in hundredths, going by the place of each digit, as in 7.81 or
// 1:52.34. It shares no helper with the code above.
pub spec fn worth(written: [u8]) -> Int {
  if written.size < 3 { return 0 }
  point = written.size - 3
  hundredths = value_of_digits(written[point + 1..], 10)
  if point >= 3 and written[point - 3] == ':' {
    minutes = value_of_digits(written[..point - 3], 10)
    seconds = value_of_digits(written[point - 2..point], 10)
    (minutes * 60 + seconds) * 100 + hundredths
  } else {
    value_of_digits(written[..point], 10) * 100 + hundredths
  }
}

pub proof fn a_mark_is_worth_what_was_written(written: Str) {
  claim if Mark.read(written) is some(mark) { mark.hundredths == worth(written) }
}

pub proof fn a_mark_is_shown_at_its_worth(mark: Mark) {
  claim worth(mark.text()) == mark.hundredths
}

// The spec's own examples, which hold `worth` to the right units.
pub proof fn the_examples_have_their_worth() {
  claim worth("1:52.34") == 11_234 and worth("7.81") == 781
}
