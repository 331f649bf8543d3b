// Names and addresses, which different people type in different ways.
import unicode

// Compare names by `key`, which ignores case and spacing, and show them as `written`.
pub type Name { pub readonly written: Text, pub readonly key: Text }

pub Name is Shown {
  fn text(self) -> Text { @written }
}

pub Name is FromText {
  misfit = "can't be blank"

  fn read(written: Str) -> Name? {
    key = unicode.words(unicode.name_key(written)).join(" ")
    if key.is_empty() { none } else { Name { written, key } }
  }
}

pub spec fn is_number(written: [u8]) -> Bool {
  written.size > 0 and every byte in written { '0' <= byte <= '9' }
}

// A mail address in lower case. Only ASCII is folded, since Unicode's rules would let a look-alike,
// such as the Kelvin sign for K, pass for a director's address.
pub type Address { lower_case: Text }

pub Address is Shown {
  fn text(self) -> Text { @lower_case }
}

pub Address is FromText {
  misfit = "must be a bare mail address, such as ann@example.org"

  fn read(written: Str) -> Address? {
    (local, some(domain)) = written.cut('@') else return none
    if local.is_empty() or domain.is_empty() or domain.has('@') { return none }
    if written.find_in(ascii_set(" \t<>,;")) is not none { return none }
    Address { lower_case: written.lower_ascii() }
  }
}

test "names match whatever their case and spacing" {
  expect Name.read(each("Zürich Open", " ZÜRICH  open", "Zu\u{308}rich\tOpen"))?.key
    == "zürich open"
  expect Name.read(each("", "  ")) is none
}

test "addresses match whatever their case, and look-alikes don't" {
  expect Address.read("Kim@Example.ORG")?.text() == "kim@example.org"
  expect Address.read("\u{212a}im@example.org") != Address.read("kim@example.org")
  expect Address.read(each("", "kim", "@example.org", "kim@", "a@b@c", "Kim <k@b>")) is none
}

// It's pasted in from web pages, and looks just like a space.
expect Name.read("Spring\u{a0}Open")?.key == "spring open"
