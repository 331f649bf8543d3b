// Wind readings, and how they're written.

// In metres per second. A tailwind is positive.
pub type Wind = Decimal(1)

// NWI is the usual way to write "no wind information".
pub fn is_missing(written: Str) -> Bool {
  claim result == says_nothing(written)

  written == "" or written.equals_no_case_ascii("NWI")
}

// Reads a number such as +2.0, -0.4 or 2. One that's finer than a tenth is refused, not rounded.
pub fn read(written: Str) -> Wind? {
  claim if result is some(wind) { tenths_in(written) == wind.units }
  claim if tenths_in(written) is some(tenths) and tenths.abs() <= Int.max_value() {
    result is not none
  }

  match written.bytes.first() {
    some('-') => Wind.units(-(try read_unsigned(written.bytes[1..])))
    some('+') => Wind.units(try read_unsigned(written.bytes[1..]))
    else => Wind.units(try read_unsigned(written))
  }
}

fn read_unsigned(number: [u8]) -> Int? {
  claim if result is some(tenths) { tenths >= 0 and unsigned_tenths_in(number) == tenths }
  claim if unsigned_tenths_in(number) is some(tenths) and tenths <= Int.max_value() {
    result is not none
  }

  (whole, after_point) = number.cut('.')
  fraction = after_point else []
  if whole.is_empty() and fraction.is_empty() { return none }
  metres = if whole.is_empty() { 0 } else { try whole.parse_digits(10) }
  tenths = try metres.checked_mul(10)
  [tenth, ..] = fraction else return tenths
  if not tenth.is_digit() or fraction[1..].any(digit => digit != '0') { return none }
  tenths.checked_add(Int(tenth - '0'))
}

pub fn text(wind: Wind) -> Text {
  claim tenths_in(result) == wind.units

  if wind > 0 { "+{wind}" } else { "{wind}" }
}

// The claims use these terms, which share no helper with the code.
pub spec fn is_read_as(written: [u8], reading: Wind?) -> Bool {
  wind = reading else return says_nothing(written)
  tenths_in(written) == wind.units and wind.units > Int.min_value()
}

pub spec fn says_nothing(written: [u8]) -> Bool {
  written.size == 0 or written.lower_ascii() == "nwi"
}

// The tenths of a metre per second that a text states, or none if it isn't a whole number of them.
pub spec fn tenths_in(written: [u8]) -> Int? {
  if written.starts_with("-") { return -(try unsigned_tenths_in(written[1..])) }
  unsigned_tenths_in(if written.starts_with("+") { written[1..] } else { written })
}

spec fn unsigned_tenths_in(number: [u8]) -> Int? {
  point = number.find_where(byte => byte == '.') else number.size
  is_number = (every at, byte in number { at == point or '0' <= byte <= '9' })
    and (point > 0 or number.size > 1)
  is_exact = every at in point + 2..number.size { number[at] == '0' }
  if not is_number or not is_exact { return none }
  tenth = if point + 1 < number.size { digit_of(number[point + 1]) } else { 0 }
  value_of_digits(number[..point], 10) * 10 + tenth
}

// The spec's own examples, which hold `tenths_in` to the right units and sign.
pub proof fn the_examples_state_their_tenths() {
  claim tenths_in("+2.0") == 20 and tenths_in("+2.1") == 21 and tenths_in("-2.1") == -21
  claim tenths_in("") is none and tenths_in("+2.04") is none
}
