// The one sample season, and other things that the tests share.
import cli
import codec
import shlex
import ./meets { Calendar }
import ./names { Address }
import ./results { MeetResult }
import ./rulings { Register }
import ./season { Season }
import ./terms { Terms }

pub const roster = "address\nann@example.org\nkim@example.org\n"
pub const calendar = "meet,date\nOpen,2027-05-01\nOpen,2027-05-02\nCup,2027-06-12\n"

// The same calendar, in which the Open's first day has two other names.
pub const calendar_with_names = """
  meet,date,also
  Open,2027-05-01,42nd Open
  Open,2027-05-01,RO
  Open,2027-05-02,
  Cup,2027-06-12,

  """

pub const standards = """
  category,event,standard
  W,100m,11.80
  W,800m,2:08.00
  W,LJ,6.10
  M,100m,10.60
  M,800m,1:53.00
  M,long jump,7.40

  """

pub const csv_headings = "meet,date,athlete_id,athlete,category,event,mark,wind\n"
pub const good_row = "Open,2027-05-01,1,Bo,W,100m,11.50,+2.0\n"

pub fn sample_calendar() -> Calendar { season.read_calendar(calendar) }

pub fn sample_season() -> Season {
  Season {
    roster: season.read_roster(roster),
    calendar: sample_calendar(),
    standards: season.read_standards(standards),
  }
}

// Makes a result from a row of a results file.
pub fn result_of(row: Str, sender: Str = "ann@example.org") -> MeetResult {
  address = Address.read(sender) else panic("{sender} isn't an address")
  [:readable(_, meet_result)] = results.read_file("{csv_headings}{row}", address) else {
    panic("{row} isn't a result")
  }

  meet_result
}

// Makes a ruling's terms from the options of `strike`.
pub fn terms_of(options: Str) -> Terms {
  words = shlex.split(options) else panic("a quote isn't closed")
  cli.parse<Terms>("strike", words.map(word => word[..]))
}

// Makes a ruling from each line of options, with those options as its reason.
pub fn register_of(lines: [Str]) -> Register {
  var register = Register.new()
  for options in lines {
    _ = register.strike(terms_of("{options} '--reason={options}'"))
  }

  register
}

// Makes a message with a few words of text, and these files attached by name.
pub fn message_with(from: Str, files: [(Str, Str)]) -> Text {
  var message = "From: {from}\nSubject: Results\nContent-Type: multipart/mixed; boundary=cut\n\n"
  message.add("--cut\n\nHere they are.\n")
  for (name, content) in files {
    message.add(
      "--cut\nContent-Type: application/octet-stream\nContent-Transfer-Encoding: base64\n"
    )
    message.add("Content-Disposition: attachment; filename={name}\n\n{codec.base64(content)}\n")
  }

  message + "--cut--\n"
}

// Makes a message with one results file attached, which has these rows.
pub fn message_from(from: Str, rows: Str) -> Text {
  message_with(from, [("a.csv", "{csv_headings}{rows}")])
}

pub fn from_ann(rows: Str) -> Text { message_from("ann@example.org", rows) }

// Makes a message whose whole body is a CSV file. `fields` are any more lines for its header.
pub fn one_part_message(from: Str, file: Str, fields: Str = "") -> Text {
  "From: {from}\n{fields}Content-Type: text/csv\n\n{file}"
}

// Makes the last fields and the body of a message or a part that's an encoded CSV file. The lines
// are short, so one ends at each place in a row, depending on the length of what's before it.
pub fn encoded_part(encoding: Str, file: [u8]) -> Text {
  body: Text = match encoding {
    "base64" => file.chunks(3).map(chunk => codec.base64(chunk)).join("\n")
    "quoted-printable" => file.map(byte => "={Int(byte).hex(2).upper_ascii()}").join("=\n") + "="
    else => file.utf8_lossy().trim_suffix("\n")
  }

  "Content-Type: text/csv\nContent-Transfer-Encoding: {encoding}\n\n{body}\n"
}

pub fn mailbox_of(messages: [Text]) -> Text {
  messages.map(message => "From MAILER-DAEMON Sat May  1 18:00:00 2027\n{message}\n").join("")
}

// The report on messages that have run together in the mailbox "in". `message` is the first one's
// number, with any subject.
pub fn run_together_at(message: Str) -> Text {
  "in, message {message}: another message begins inside it, so neither is read"
}

// The reason that's given for rows that stray quotes have joined.
pub fn stray_quote_to(last_line: Int) -> Text {
  "a quote runs on into the rows below, which are left out too, down to line {last_line}"
}
