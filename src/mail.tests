import extra/mbox
import ./helpers { message_with }

data Opened { sender: Address, attachments: List<Attachment> }

fn open_whole(bytes: [u8]) -> Opened {
  stored = Stored { message: mbox.Message { bytes }, has_blank_line_after: true }
  letter = open(stored)
  Opened { sender: letter.sender, attachments: letter.attachments() }
}

fn sender_named_by(from: Str) -> Text { open_whole(message_with(from, [])).sender.text() }

// Returns what's made of a message whose whole body is one file.
fn content_with(headers: Str, body: [u8]) -> Content {
  open_whole(concat(["From: ann@example.org\n{headers}\n\n", body, "\n"])).attachments[0].content
}

test "the sender is the address, and never the name that's shown" {
  from = each(
    "eve@evil.test",
    "Eve <EVE@evil.test>",
    "\"ann@example.org\" <eve@evil.test>",
    "eve@evil.test (ann@example.org)",
  )
  expect sender_named_by(from) == "eve@evil.test"
}

table NamePart | written: Str {
  word         | "Ann "
  bracket      | "<"
  address      | "<eve@evil.test>"
  comma        | ", "
  quote        | "\\\""
  backslash    | "\\\\"
  comment      | "(a (b))"
}

test "whatever is in a quoted name or a comment, there's one sender" (parts: List<NamePart>) {
  name = parts.map(part => part.written).join("")
  from =
    each("\"{name}\" <ann@example.org>", "({name}) <ann@example.org>", "<ann@example.org> ({name})")
  expect sender_named_by(from) == "ann@example.org"
  for two in ["{from} <eve@evil.test>", "<eve@evil.test> {from}", "{from} eve@evil.test"] {
    expect sender_named_by(two) fails Unreadable { .. }
  }
}

test "a director's name may have an angle bracket" {
  from = "\"Ann <ann@example.org>\" <ann@example.org>"
  expect sender_named_by(from) == "ann@example.org"
}

expect sender_named_by("<ann@example.org> eve@evil.test") fails Unreadable { .. }

test "a message needs exactly one sender" {
  from = each(
    "",
    "Ann",
    "Ann <ann@example.org",
    "ann@example.org, eve@evil.test",
    "<eve@evil.test> <ann@example.org>",
    "\"Eve <eve@evil.test> <ann@example.org>",
    "[\"] <eve@evil.test> [\"] <ann@example.org>",
    "(Eve <eve@evil.test> <ann@example.org>",
    "ann@example.org\nFrom: eve@evil.test",
  )
  expect sender_named_by(from) fails Unreadable { reason: "it isn't from exactly one address" }
}

expect open_whole(
  "Sender: ann@example.org\nReply-To: ann@example.org\n\nHello\n"
) fails Unreadable { .. }

test "no other field stands in for From" {
  field = each("Sender", "Reply-To", "Return-Path", "Resent-From", "X-Original-From")
  expect sender_named_by("eve@evil.test\n{field}: <ann@example.org>") == "eve@evil.test"
}

test "every file is found, however many there are" {
  names = List.filled_by(40, number => "heat{number}.csv")
  letter = open_whole(message_with("ann@example.org", names.map(name => (name[..], name[..]))))
  expect letter.attachments == names.map(name => Attachment { name, content: :csv(name) })
}

test "a file is found in a nested part, and the message's own text isn't taken for one" {
  message = """
    From: ann@example.org
    Content-Type: multipart/alternative; boundary=outer

    --outer
    Content-Type: text/plain

    meet,date
    --outer
    Content-Type: multipart/mixed; boundary=inner

    --inner
    Content-Type: text/html

    <p>Attached.</p>
    --inner
    Content-Type: text/csv; name=a.csv
    Content-Disposition: inline
    Content-Transfer-Encoding: quoted-printable

    Zo=C3=AB,+2=
    .1
    --inner
    Content-Type: text/plain; name=notes.txt

    meet,date
    --inner--
    --outer--

    """
  expect open_whole(message).attachments == [
    Attachment { name: "a.csv", content: :csv("Zoë,+2.1") },
    Attachment { name: "notes.txt", content: :unusable("it isn't a CSV file") },
  ]
}

test "CSV files are decoded, and other files are named" {
  message = message_with("ann@example.org", [("day1.CSV", "Zoë\n"), ("finish.jpg", "…")])
  expect open_whole(message.replace("\n", each("\n", "\r\n"))).attachments == [
    Attachment { name: "day1.CSV", content: :csv("Zoë\n") },
    Attachment { name: "finish.jpg", content: :unusable("it isn't a CSV file") },
  ]
}

test "a file is read in the character set that it names, and none is guessed" {
  body = concat(["Zo", [u8(0xeb)]])
  expect content_with("Content-Type: text/csv; charset=windows-1252", body) == :csv("Zoë\n")
  expect content_with("Content-Type: text/csv", body) is :unusable(_)
}

expect content_with("Content-Type: text/csv\nContent-Transfer-Encoding: base64", "YW*j")
  is :unusable(_)

test "a forwarded message's files aren't taken as the forwarder's" {
  inner = message_with("eve@evil.test", [("day1.csv", "a\n")])
  expect content_with("Content-Type: message/rfc822; name=day1.csv", inner)
    == :unusable("it's a forwarded message, and a director has to send results directly")
}

test "a message that was cut short is refused" {
  message = message_with("ann@example.org", [("day1.csv", "a,b\n1,2\n")])
  expect open_whole(message.trim_suffix("--cut--\n")) fails Unreadable { .. }
}

// Returns the sender's address, or "nobody". Each X in the field becomes a byte that begins a
// character of two bytes.
fn sender_in(charset: Str, from: [u8]) -> Text {
  first_byte: u8 = if charset == "shift_jis" { 0x83 } else { 0xb3 }
  field = from.map(byte => if byte == 'X' { first_byte } else { byte })
  message = concat(["From: ", field, "\nContent-Type: text/csv; charset={charset}\n\na\n"])
  open_whole(message).sender.text() catch _ { "nobody" }
}

// Returns each way to join up to three of these pieces.
fn mixes_of(pieces: [Str]) -> List<Text> {
  var mixes: List<Text> = [""]
  for _ in 0..3 {
    mixes = [""] + mixes.flat_map(mix => pieces.map(piece => mix + piece))
  }

  mixes
}

test "in no character set does a quoted name or a comment become the sender" {
  charset = each("shift_jis", "big5", "gbk", "gb18030", "euc-kr", "windows-1252", "utf-8")
  own = each("<eve@evil.test>", "<eve>", "<eve@evil.test>, <kim@example.org>")
  for name in mixes_of([`X\"`, " <ann@example.org> ", "("]) {
    for comment in mixes_of([`X\)`, `X\(`, "<ann@example.org>", `"`]) {
      for from in ["\"{name}\" {own} ({comment})", "({comment}) \"{name}\" {own}"] {
        expect ["eve@evil.test", "nobody"].has(sender_in(charset, from))
      }
    }
  }
}

test "no character set hides a second address, or the end of a stranger's" {
  from = each(
    `ann@example.org (X\( ).evil.test (X\))`,
    `ann@example.org (X\( ).evil.test, eve (X\))`,
    `(X\( ) <eve@evil.test>, (X\)) <ann@example.org>`,
    `(X\( ) <eveX@evil.test> (X\)) <ann@example.org>`,
  )
  expect sender_in(each("shift_jis", "big5"), from) == "nobody"
}

const name_forms: [Str] = [
  "NAME <Ann@example.org>",
  `"NAME" <ann@example.org>`,
  `"Dr. NAME, NAME" <ann@example.org>`,
  "<ann@example.org> (NAME)",
  "ann@example.org (NAME)",
]

test "a director is recognized whichever ASCII bytes are inside the characters of their name" {
  (charset, form) = (each("shift_jis", "big5", "gbk"), each(name_forms))
  for first in `@[\]A|`.chars {
    for second in 0x40..=0x7e {
      from = form.replace("NAME", "X{first}X{Char(u8(second))}".replace("XX", "XA"))
      expect sender_in(charset, from) == "ann@example.org"
    }
  }
}

test "a director is recognized in ISO-2022-JP, whose characters are made of any ASCII bytes" {
  form = each(name_forms[..3])
  for first in `0<>@`.chars {
    for second in `"(),:;<>@[\]`.chars {
      from = form.replace("NAME", "\u{1b}$B{first}{second};3\u{1b}(B")
      expect sender_in("iso-2022-jp", from) == "ann@example.org"
    }
  }
}
