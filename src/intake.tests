import tasks
import extra/mbox
import ./helpers {
  csv_headings, from_ann, good_row, mailbox_of, message_from, message_with, one_part_message,
  sample_season, stray_quote_to,
}

pub fn intake_of(mailbox: [u8]) -> Intake {
  var intake = Intake.new(), unread: List<u8>? = copy mailbox
  intake.add_mailbox(sample_season(), "in", () => unread.take())
  intake
}

pub fn intake_of_chunks(mailbox: [u8], chunk_size: Size) -> Intake {
  var intake = Intake.new(), unread = mailbox.chunks(chunk_size).map(chunk => copy chunk).reversed()
  intake.add_mailbox(sample_season(), "in", () => unread.pop())
  intake
}

pub fn intake_of_file(text: Str) -> Intake {
  intake_of(mailbox_of([message_with("ann@example.org", [("a.csv", text)])]))
}

test "each row is counted or reported" {
  rows = """
    Open,2027-05-01,2,Cy,W,100m,11.40,+2.1
    Open,2027-05-01,3,Di,W,LJ,6.30,
    Fete,2027-05-01,4,Em,W,800m,2:01.00,
    Open,2027-05-01,5,Flo,W,800m,DNF,
    """
  intake = intake_of_file("{csv_headings}{rows}\n{good_row}")
  expect intake.eligible.map(meet_result => meet_result.athlete.written) == ["Bo"]
  expect intake.set_aside.join("\n") == """
    in, message 1 (Results), a.csv, line 2: Cy, 100m 11.40: the wind was +2.1, which is over +2.0
    in, message 1 (Results), a.csv, line 3: Di, long jump 6.30: there's no wind reading
    in, message 1 (Results), a.csv, line 4: Em, 800m 2:01.00: Fete on 2027-05-01 isn't on the calendar
    in, message 1 (Results), a.csv, line 5: mark "DNF" must be a time, such as 10.21 or 1:52.34
    """
}

test "stray quotes don't give one athlete another's mark, or hide the rows between them" {
  rows = """
    Open,2027-05-01,2,"Cy,W,100m,12.00,0.0
    Open,2027-05-01,3,Di,W,100m,11.70,0.0
    Open,2027-05-01,4,Em",W,100m,11.00,0.0
    """
  intake = intake_of_file("{csv_headings}{rows}\n{good_row}")
  expect intake.eligible.map(meet_result => meet_result.athlete.written) == ["Bo"]
  expect intake.set_aside.join("\n")
    == "in, message 1 (Results), a.csv, line 2: {stray_quote_to(4)}"
}

test "ditto marks don't give one athlete another's mark when a row leaves off its wind" {
  results = """
    meet,date,athlete_id,athlete,club,category,event,mark,wind
    Open,2027-05-01,2,Cy,",W,800m,2:30.00
    Open,2027-05-01,4,Em,",W,100m,11.00,0.0
    """
  intake = intake_of_file(results)
  expect intake.eligible == []
  expect intake.set_aside == ["in, message 1 (Results), a.csv, line 2: {stray_quote_to(3)}"]
}

test "a row that a stray quote joins to the headings costs the file or its other rows a report" {
  (rest, ending) =
    each(("", ": it has no results"), (good_row, ", line 3: the row has 8 cells, not 16"))
  results = "{csv_headings.trim()},\"note\n{good_row.replace("Open", "Open\"")}{rest}"
  intake = intake_of_file(results)
  expect intake.eligible == [] and intake.set_aside == ["in, message 1 (Results), a.csv{ending}"]
}

test "each message and file that gives no results is reported, and the rest are still read" {
  results = "{csv_headings}{good_row}"
  intake = intake_of(mailbox_of([
    message_from("eve@evil.test", good_row),
    message_with("ann@example.org", []),
    "Status: RO\nX-Status: D\n{from_ann(good_row)}",
    "X-Mozilla-Status: 0009\n{from_ann(good_row)}",
    "To: stats@example.org\n\nHello\n",
    from_ann("{good_row}\"Open"),
    message_with("kim@example.org", [
      ("a.pdf", "%PDF"),
      ("b.csv", csv_headings),
      ("c.csv", results),
    ]),
  ]))
  expect intake.message_count == 7
  expect intake.eligible.map(meet_result => meet_result.sender.text()) == ["kim@example.org"]
  expect intake.set_aside.join("\n") == """
    in, message 1 (Results): eve@evil.test isn't on the roster
    in, message 2 (Results): nothing is attached
    in, message 3 (Results): it's marked as deleted
    in, message 4 (Results): it's marked as deleted
    in, message 5: it isn't from exactly one address
    in, message 6 (Results), a.csv, line 3: a quote isn't closed, so the whole file is left out
    in, message 7 (Results), a.pdf: it isn't a CSV file
    in, message 7 (Results), b.csv: it has no results
    """
}

test "each result carries the sender of its own message" {
  senders = ["kim@example.org", "eve@evil.test", "ann@example.org", "kim@example.org"]
  messages = senders.map(from => message_from(from, good_row))
  expect intake_of(mailbox_of(messages)).eligible.map(meet_result => meet_result.sender.text())
    == ["kim@example.org", "ann@example.org", "kim@example.org"]
}

pub const folder_data = """
  From: Mail System Internal Data <MAILER-DAEMON@example.org>
  Subject: DON'T DELETE THIS MESSAGE -- FOLDER INTERNAL DATA
  X-IMAP: 1234 0000000001

  This text is part of the internal format of your mail folder.

  """

test "a mail program's own data is only passed over at the start of the file" {
  intake = intake_of(mailbox_of([folder_data, from_ann(good_row), folder_data]))
  expect intake.message_count == 2 and intake.eligible.size == 1
  expect intake.set_aside.size == 1 and intake.set_aside[0].starts_with("in, message 2 (DON'T")
  expect intake_of(mailbox_of([folder_data, folder_data])).message_count == 1
}

test "a director's message isn't taken for folder data because of an X-IMAP field" {
  message = "X-IMAP: 1234 0000000001\n{from_ann(good_row)}"
  expect intake_of(mailbox_of([message, message])).eligible.size == 2
}

expect intake_of("").message_count == 0
expect intake_of(csv_headings) fails mbox.FormatError {}

test "damaged mail gives a result or a report, and never a panic or a hang" (
  position: u16,
  new_byte: u8?,
) {
  message = one_part_message("Ann <ann@example.org>", csv_headings + good_row)
  var mailbox = mailbox_of([message]).into_bytes()
  index = Int(position) % mailbox.size
  if new_byte is some(byte) { mailbox[index] = byte } else { mailbox.truncate(index) }
  expect tasks.isolated(limits: tasks.Limits { cpu: :total(1s), memory: 1 << 28 }, () => {
    intake = intake_of(mailbox) catch mbox.FormatError(_) { return true }
    intake.eligible.size + intake.set_aside.size >= intake.message_count
  })
}

// The library copies the whole header for each uuencoded file that it finds in the text.
test "a stranger's small message can't use up the memory" {
  fields = "X-Padding: {"a".repeat(60)}\n".repeat(4000)
  files = "begin 644 a.csv\n#86)C\n`\nend\n".repeat(4000)
  mailbox = mailbox_of(["From: eve@evil.test\n{fields}\n{files}", from_ann(good_row)])
  expect tasks.isolated(limits: tasks.Limits { memory: 1 << 26 }, () => {
    intake = intake_of(mailbox)
    intake.eligible.size == 1 and intake.set_aside.size == 1
  })
}

test "a struck row's report names its own file and line" {
  bad_row = "Open,2027-05-01,2,Cy,W,100m,DNF,\n"
  cup_row = "Cup,2027-06-12,3,Di,W,HJ,1.70,\n"
  files: List<(Str, Str)> = [
    ("a.csv", "{csv_headings}{bad_row}{good_row}{cup_row}"),
    ("b.csv", "{csv_headings}{cup_row}{good_row}"),
  ]
  intake = intake_of(mailbox_of([from_ann(good_row), message_with("kim@example.org", files)]))
  reason = "Di, high jump 1.70: it's struck by ruling 1: --meet Cup"
  expect intake.struck_rows(helpers.register_of(["--meet Cup"]), helpers.sample_calendar()) == [
    "in, message 2 (Results), a.csv, line 4: {reason}",
    "in, message 2 (Results), b.csv, line 2: {reason}",
  ]
}
