import ./helpers { message_with }

fn sender_named_by(from: Str) -> Text { open(message_with(from, [])).sender.text() }

// Returns what's made of a message whose whole body is one file.
fn content_with(headers: Str, body: [u8]) -> Content {
  open(concat(["From: ann@example.org\n{headers}\n\n", body, "\n"])).attachments[0].content
}

test "the sender is the address, and never the name that's shown" {
  from = each(
    "eve@evil.test",
    "Eve <EVE@evil.test>",
    "\"ann@example.org\" <eve@evil.test>",
    "eve@evil.test (ann@example.org)",
  )
  expect sender_named_by(from) == "eve@evil.test"
}

test "a message needs exactly one sender" {
  from = each(
    "",
    "Ann",
    "Ann <ann@example.org",
    "ann@example.org, eve@evil.test",
    "<eve@evil.test> <ann@example.org>",
    "ann@example.org\nFrom: eve@evil.test",
  )
  expect sender_named_by(from) fails Unreadable { reason: "it isn't from exactly one address" }
}

expect open("Sender: ann@example.org\nReply-To: ann@example.org\n\nHello\n") fails Unreadable { .. }

test "CSV files are decoded, and other files are named" {
  message = message_with("ann@example.org", [("day1.CSV", "Zoë\n"), ("finish.jpg", "…")])
  expect open(message.replace("\n", each("\n", "\r\n"))).attachments == [
    Attachment { name: "day1.CSV", content: :csv("Zoë\n") },
    Attachment { name: "finish.jpg", content: :unusable("it isn't a CSV file") },
  ]
}

test "a file is read in the character set that it names, and none is guessed" {
  body = concat(["Zo", [u8(0xeb)]])
  expect content_with("Content-Type: text/csv; charset=windows-1252", body) == :csv("Zoë\n")
  expect content_with("Content-Type: text/csv", body) is :unusable(_)
}

expect content_with("Content-Type: text/csv\nContent-Transfer-Encoding: base64", "YW*j")
  is :unusable(_)

test "a forwarded message's files aren't taken as the forwarder's" {
  inner = message_with("eve@evil.test", [("day1.csv", "a\n")])
  expect content_with("Content-Type: message/rfc822; name=day1.csv", inner)
    == :unusable("it's a forwarded message, and a director has to send results directly")
}

test "a message that was cut short is refused" {
  message = message_with("ann@example.org", [("day1.csv", "a,b\n1,2\n")])
  expect open(message.trim_suffix("--cut--\n")) fails Unreadable { .. }
}
