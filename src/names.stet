// Names and addresses, which different people type in different ways.
import unicode

// Compare names by `key`, which ignores case and spacing, and show them as `written`.
pub type Name { pub readonly written: Text, pub readonly key: Text }

pub Name is Shown {
  fn text(self) -> Text { @written }
}

pub Name is FromText {
  misfit = "can't be blank"

  fn read(written: Str) -> Name? {
    key = unicode.words(unicode.name_key(written)).join(" ")
    if key.is_empty() { none } else { Name { written, key } }
  }
}

// It's compared like a name, except that a number's leading zeros, which spreadsheets drop, don't
// count.
pub type AthleteId { pub readonly written: Text, pub readonly key: Text }
  claim if is_number(@written) { @key == decimal(value_of_digits(@written, 10)) }

pub AthleteId is Shown {
  fn text(self) -> Text { @written }
}

pub AthleteId is FromText {
  misfit = "can't be blank"

  fn read(written: Str) -> AthleteId? {
    claim if result is some(id) { id.written == written }

    name = try Name.read(written)
    digits = unicode.trim(written)
    is_digits = not digits.is_empty() and digits.bytes.all(byte => byte.is_digit())
    AthleteId { written, key: if is_digits { without_leading_zeros(digits) } else { name.key } }
  }
}

fn without_leading_zeros(digits: Str) -> Str {
  claim if is_number(digits) { result.bytes == decimal(value_of_digits(digits, 10)) }

  rest = digits.trim_start_chars("0")
  proof leading_zeros_add_nothing(digits, digits.size - rest.size)
  proof one_decimal(rest)
  if rest.is_empty() { "0" } else { rest }
}

proof fn leading_zeros_add_nothing(digits: [u8], zeros: Int) {
  require 0 <= zeros <= digits.size, every at in 0..zeros { digits[at] == '0' }

  claim value_of_digits(digits, 10) == value_of_digits(digits[zeros..], 10)

  if digits.size > 0 {
    leading_zeros_add_nothing(digits[..digits.size - 1], min(zeros, digits.size - 1))
  }
}

pub spec fn is_number(written: [u8]) -> Bool {
  written.size > 0 and every byte in written { '0' <= byte <= '9' }
}

// A mail address in lower case. Only ASCII is folded, since Unicode's rules would let a look-alike,
// such as the Kelvin sign for K, pass for a director's address.
pub type Address { lower_case: Text }

pub Address is Shown {
  fn text(self) -> Text { @lower_case }
}

pub Address is FromText {
  misfit = "must be a bare mail address, such as ann@example.org"

  fn read(written: Str) -> Address? {
    (local, some(domain)) = written.cut('@') else return none
    if local.is_empty() or domain.is_empty() or domain.has('@') { return none }
    if written.find_in(ascii_set(" \t<>,;")) is not none { return none }
    Address { lower_case: written.lower_ascii() }
  }
}

test "names match whatever their case and spacing" {
  expect Name.read(each("Zürich Open", " ZÜRICH  open", "Zu\u{308}rich\tOpen"))?.key
    == "zürich open"
  expect Name.read(each("", "  ")) is none
}

test "addresses match whatever their case, and look-alikes don't" {
  expect Address.read("Kim@Example.ORG")?.text() == "kim@example.org"
  expect Address.read("\u{212a}im@example.org") != Address.read("kim@example.org")
  expect Address.read(each("", "kim", "@example.org", "kim@", "a@b@c", "Kim <k@b>")) is none
}

// It's pasted in from web pages, and looks just like a space.
expect Name.read("Spring\u{a0}Open")?.key == "spring open"
