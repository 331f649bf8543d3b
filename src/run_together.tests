// These go through `intake`, since what matters is whose results count.
import ./helpers {
  csv_headings, encoded_part, from_ann, good_row, mailbox_of, message_from, one_part_message,
  run_together_at,
}
import ./intake { folder_data, intake_of, intake_of_chunks }

// Returns a message in one part or several, whose one result has its sender's name for the athlete.
fn naming_its_sender(sender: Str, is_multipart: Bool) -> Text {
  row = good_row.replace("Bo", sender)
  if is_multipart { return message_from(sender, row) }
  one_part_message(sender, csv_headings + row, "Subject: Results\n")
}

// Sign 1: a separator line that the file wasn't split at.

test "a stranger's file isn't taken for a director's whose message was cut short before it" {
  (start, _) = from_ann(good_row).cut_text(" they are")
  from_eve = message_from("eve@evil.test", good_row)
  intake = intake_of(mailbox_of([start]).trim() + mailbox_of([from_eve]))
  expect intake.eligible == [] and intake.set_aside == [run_together_at("1 (Results)")]
}

test "a message isn't lost in silence because of an odd separator line" {
  separator = each("From root", "From MAILER-DAEMON", "\u{feff}From - Sat May  1 18:00:00 2027")
  second = from_ann(good_row).replace("cut", "other")
  intake = intake_of("{mailbox_of([from_ann(good_row)])}{separator}\n{second}\n")
  expect intake.set_aside == [run_together_at("1 (Results)")]
}

test "whatever a message is added after, it's read as its own sender's or there's a report" {
  first = naming_its_sender("ann@example.org", each(false, true))
  sender = each("kim@example.org", "eve@evil.test")
  second = mailbox_of([naming_its_sender(sender, each(false, true))])
  line_ending = each("\n", "\r\n")
  whole = mailbox_of([first]).replace("\n", line_ending)
  for end in mailbox_of([""]).size..=whole.size {
    intake = intake_of(concat([whole.bytes[..end], second.replace("\n", line_ending)]))
    expect intake.eligible.all(found => found.athlete.written == found.sender.text())
    expect intake.eligible.any(found => found.sender.text() == sender) or intake.set_aside != []
  }
}

test "a message that only quotes or encloses another isn't taken for two" {
  quoted = each(
    ">From kim@example.org Sat May  1 18:00:00 2027\nFrom: kim@example.org",
    "> From kim@example.org Sat May  1 18:00:00 2027\n> From: kim@example.org",
    "From the stadium, at last.\n\nFrom: kim@example.org",
    "Forwarded From Riverside\nFrom: kim@example.org",
  )
  message = "Subject: From 10:30 on 1 May 2027\n" + from_ann(good_row).replace("Here", "{quoted}\n")
  intake = intake_of(mailbox_of([message]))
  expect intake.eligible.size == 1 and intake.set_aside == []
}

test "a message that's passed over anyway can't hide the next one" {
  first = each(folder_data, "X-Status: D\n{from_ann(good_row)}", "From: eve@evil.test\n\n>From Eve")
  intake = intake_of(mailbox_of([first]).trim() + mailbox_of([from_ann(good_row)]))
  expect intake.set_aside is [report] and report.ends_with("so neither is read")
}

// Sign 2: a second header, with no separator line.

const uuencoded = "begin 644 a.csv\n#86)C\n`\nend\n"

// Returns each way to lay out a message, as all that follows its From: field.
fn message_forms() -> List<Text> {
  results = csv_headings + good_row
  in_parts = from_ann(good_row).cut('\n').1 else panic("it has more than one line")
  [
    in_parts,
    in_parts.replace("cut", "other"),
    "Content-Type: text/csv\n\n{results}",
    "content-type: text/plain; name=a.CSV\n\n{results}",
    encoded_part("base64", results),
    "Content-Type: text/plain\n\nThey'll follow.\n",
    "Content-Type: application/pdf; name=a.pdf\n\n%PDF\n",
    "Subject: Results\n\nHere they are.\n{uuencoded}",
  ]
}

test "whatever two messages lack a separator line between them, both are set aside" {
  start = each("From: ann@example.org", "From: eve@evil.test", "X-Status: D\nFrom: ann@example.org")
  added = each("From: eve@evil.test", "Return-Path: <>\nFROM:kim@example.org")
  (gap, line_ending) = (each("", "\n"), each("\n", "\r\n"))
  for first in message_forms().map(form => "{start}\n{form}") + [folder_data] {
    for second in message_forms().map(form => "{added}\n{form}") {
      mailbox = mailbox_of(["{first}{gap}{second}", naming_its_sender("kim@example.org", true)])
      intake = intake_of(mailbox.replace("\n", line_ending))
      expect intake.eligible.map(found => found.athlete.written) == ["kim@example.org"]
      expect intake.set_aside is [report] and report.ends_with("so neither is read")
    }
  }
}

test "a From: field is enough in a one-part message's results, or after the last part" {
  line = each("From: kim@example.org\n", "from:\n")
  message = one_part_message("ann@example.org", "{csv_headings}{line}{good_row}")
  expect intake_of(mailbox_of([message])).set_aside == [run_together_at("1")]
  expect intake_of(mailbox_of([from_ann(good_row) + line])).set_aside
    == [run_together_at("1 (Results)")]
}

test "in other text it takes a Content-Type line too, above it or below" {
  (text, report) = each(
    ("Thanks.\n\nFrom: kim@example.org\nSubject: Results\n", "in, message 1: nothing is attached"),
    ("> From: kim@example.org\nContent-Type: text/csv\n", "in, message 1: nothing is attached"),
    ("content-type: text/csv\nFrom: kim@example.org\n", run_together_at("1")),
    ("{uuencoded}From: kim@example.org\n", "in, message 1, a.csv, line 1: there's no meet column"),
  )
  expect intake_of(mailbox_of(["From: ann@example.org\n\n{text}"])).set_aside is [found]
    and found.starts_with(report)
}

test "a header that's quoted in one of several parts, or a note that says From, costs nothing" {
  header = one_part_message("kim@example.org", "")
  noted = "{csv_headings.trim()},note\n{good_row.trim()},From: lane 4\n"
  message = each(
    from_ann(good_row).replace("Here", header),
    from_ann(good_row).replace("--cut--", "--cut\n\n{header}--cut--"),
    one_part_message("ann@example.org", noted),
  )
  intake = intake_of(mailbox_of([message]))
  expect intake.eligible.size == 1 and intake.set_aside == []
}

test "wherever a director's results stop, a stranger's that are added to them don't count" {
  first = mailbox_of([naming_its_sender("ann@example.org", false)])
  second = naming_its_sender("eve@evil.test", each(false, true))
  for end in first.size - "{csv_headings}{good_row}".size..=first.size {
    intake = intake_of(first[..end] + second)
    expect intake.eligible == [] and intake.set_aside == [run_together_at("1 (Results)")]
  }
}

test "wherever a director's parts stop, a stranger's with the same boundary aren't taken for them" {
  first = mailbox_of([naming_its_sender("ann@example.org", true)])
  second = naming_its_sender("eve@evil.test", true).replace("=cut", each("=cut", "=\"cut\""))
  line_ending = each("\n", "\r\n")
  for end in first.cut_text("--cut").0.size..=first.size {
    intake = intake_of((first[..end] + second).replace("\n", line_ending))
    expect intake.eligible == [] and intake.set_aside == [run_together_at("1 (Results)")]
  }
}

// Sign 3: a Content-Length that takes in other messages.

test "a Content-Length sets aside the messages that it takes in exactly, and any other is ignored" {
  line_ending = each("\n", "\r\n")
  text = "Hello\n\n".replace("\n", line_ending)
  later = mailbox_of([naming_its_sender("ann@example.org", false)]).replace("\n", line_ending)
  for length in 0..text.size + 2 * later.size + 5 {
    // A message ends at the next separator, or in the blank line before it.
    taken = [1, 2].first_where(n => 0 <= text.size + n * later.size - length <= line_ending.size)
    header = mailbox_of(["From: eve@evil.test\nContent-Length: {length}\n"])
    intake = intake_of(header.replace("\n", line_ending) + text + later + later)
    expect intake.eligible.size == 2 - (taken else 0)
    expect intake.set_aside is [report] and (report == run_together_at("1")) == (taken is not none)
  }
}

// What a stranger may write in their text. No length is enough to take in a real message as well.
type FalseLength = Int where 0 <= it <= 250

type Forgery =
  | words
  | blank_line
  | bare_separator
  | message(is_multipart: Bool, length: FalseLength?)

type Forgeries = List<Forgery> where it.size <= 4

fn Forgery.text(self) -> Text {
  match self {
    :words => "Hello"
    :blank_line => "\n"
    :bare_separator => "From - Sat May  1 18:00:00 2027\n"
    :message(is_multipart, length) => {
      field: Text = if length is some(size) { "Content-Length: {size}\n" } else { "" }
      mailbox_of([field + naming_its_sender("ann@example.org", is_multipart)]).trim_suffix("\n")
    }
  }
}

test "whatever a stranger's text holds, only the real messages around it count" (
  forgeries: Forgeries,
  is_last: Bool,
  has_cr_lf: Bool,
) {
  line_ending = if has_cr_lf { "\r\n" } else { "\n" }
  body = forgeries.map(forgery => forgery.text()).join("").replace("\n", line_ending)
  header = "From: eve@evil.test\nContent-Length: {body.size}\n"
  real = mailbox_of([naming_its_sender("kim@example.org", true)])

  // This is how mutt and Dovecot save it.
  mailbox = (real + mailbox_of([header])).replace("\n", line_ending)
    + body
    + (if is_last { "\n" } else { "\n" + real }).replace("\n", line_ending)
  intake = intake_of_chunks(mailbox, each(7, 4096))
  expect intake.eligible.map(found => found.athlete.written[..])
    == List.filled(if is_last { 1 } else { 2 }, "kim@example.org"[..])
  expect intake.set_aside is [report] and report.starts_with("in, message 2: ")
}

test "a stranger's other fields don't cancel a true Content-Length" {
  forged = mailbox_of([from_ann(good_row)])
  size = forged.size - 1
  fields = each(
    "content-length:{size} ",
    "Content-Length:\n\t{size}",
    "Content-Length: 0\nContent-Length: {size}\nContent-Length: {Int.max_value()}",
    "Content-Length: -1\nContent-Length: 99999999999999999999\nContent-Length: {size}",
    "not a field\nContent-Length: {size}",
  )
  intake = intake_of(each("", "\n") + mailbox_of(["From: eve@evil.test\n{fields}\n"]) + forged)
  expect intake.eligible == [] and intake.set_aside == [run_together_at("1")]
}

test "a false Content-Length doesn't cancel the true one of a message that it takes in" {
  forged = mailbox_of([from_ann(good_row)])
  second = mailbox_of(["From: eve@evil.test\nContent-Length: {forged.size - 1}\n"])
  first = mailbox_of(["From: eve@evil.test\nContent-Length: {second.size - 1}\n"])
  intake = intake_of(first + second + forged)
  expect intake.eligible == [] and intake.set_aside == [run_together_at("1")]
}

test "a true Content-Length is heeded even if the next message has no proper separator line" {
  forged = mailbox_of([from_ann(good_row), from_ann(good_row)])
  header = mailbox_of(["From: eve@evil.test\nContent-Length: {forged.size - 1}\n"])
  intake = intake_of(header + forged + each("", "From root\n") + from_ann(good_row))
  expect intake.eligible == [] and intake.set_aside == [run_together_at("1")]
}
