// The command line, and all of the program's files and output.
import cli
import io
import printf
import system
import extra/mbox
import ./intake { Intake }
import ./ledger { Ledger }
import ./report
import ./season { Season }
import ./sheets
import ./warnings

// Tracks who has met the championship standards. SEASON is a folder that holds roster.csv,
// calendar.csv and standards.csv.
type Command =
  // add the results in mbox files, and list the qualifiers
  | update(season: cli.File, mail: Mailboxes)
  | list(season: cli.File)   // list the qualifiers
  | bests(season: cli.File)  // list every athlete's best marks, qualified or not

type Mailboxes = List<cli.File> where it.size > 0

Command is cli.Cli

// A file that can't be used. The message names it.
data BadFile { message: Text }

// `io.update` takes turns with other runs, and leaves either the old file or the new one.
claim never uses files except [files.read, io.update]
claim never uses io.update except [update]

fn main() -> u8 {
  command = cli.read<Command>("qualifiers") catch e { return cli.report(e) }
  var reports = List<Text>()
  listing = run(command, edit reports) catch e {
    message = match e {
      BadFile(bad) => bad.message
      mbox.TooLargeError(_) => panic("a message's size has no limit")
      io.Error(error) => "{error.unquoted()}"
    }

    return io.report(2, "qualifiers: {system.unquoted_line(message)}")
  }

  is_told = reports.all(line => tell(line))
  io.with_stdout(add => add(listing)) catch e {
    return io.report(3, "qualifiers: the list is incomplete: {e}")
  }

  if is_told { 0 } else { 3 }
}

// Returns the list to print, and adds the lines for standard error to `reports`.
fn run(command: Command, edit reports: List<Text>) -> Text {
  claim if command is not :update(_, _) { io.update never called }

  folder = match command {
    :update(named, _) | :list(named) | :bests(named) => named.path()
  }

  rules = read_season(folder)
  saved = match command {
    :update(_, mailboxes) => update(folder, rules, mailboxes, edit reports)
    :list(_) | :bests(_) => read_ledger(folder)
  }

  performances = saved.performances()
  for warning in warnings.find(rules, performances) { reports.push("warning: {warning}") }
  match command {
    :update(_, _) | :list(_) => report.qualifiers(rules, performances)
    :bests(_) => report.best_marks(rules, performances)
  }
}

fn read_season(folder: Path) -> Season {
  Season {
    roster: read_sheet("{folder}/roster.csv", season.read_roster),
    calendar: read_sheet("{folder}/calendar.csv", season.read_calendar),
    standards: read_sheet("{folder}/standards.csv", season.read_standards),
  }
}

fn read_sheet<T: Owned>(path: Path, parse: fn(Str) -> T fails sheets.Problem) -> T {
  text = io.read_text(path)
  parse(text) catch problem { fail BadFile { message: "{path}, {problem}" } }
}

// Saves nothing unless every mailbox can be read.
fn update(folder: Path, rules: Season, mailboxes: [cli.File], edit reports: List<Text>) -> Ledger {
  claim before io.update(_, _, _, _) {
    Intake.add_mailbox never failed and Intake.add_mailbox.calls.size == mailboxes.size
  }

  var found = Intake.new()
  for mailbox in mailboxes {
    var reader = io.reader(mailbox.path())
    found.add_mailbox(rules, mailbox.text(), () => reader.next()) catch mbox.FormatError(e) {
      fail BadFile { message: "{mailbox.text()}: {e}" }
    }
  }

  path = ledger_path(folder)
  var updated = Ledger.new(), new_count = 0
  io.update(path, saved => {
    updated = if saved is some(bytes) { decode_ledger(path, bytes) } else { Ledger.new() }
    new_count = updated.add(found.counted)
    updated.encode()
  })

  for line in found.set_aside { reports.push("set aside: {line}") }
  reports.push(summary(found, new_count))
  updated
}

fn summary(found: Intake, new_count: Int) -> Text {
  messages = found.message_count.with_noun("message", "messages")
  counted = found.counted.size.with_noun("result", "results")
  set_aside = found.set_aside.size.with_commas()
  "read {messages}: {counted} counted ({new_count.with_commas()} new), {set_aside} set aside"
}

fn ledger_path(folder: Path) -> Path { "{folder}/results.json" }

fn read_ledger(folder: Path) -> Ledger {
  path = ledger_path(folder)
  saved = io.read(path) catch io.Error { reason: :missing, .. } { return Ledger.new() }
  decode_ledger(path, saved)
}

fn decode_ledger(path: Path, saved: [u8]) -> Ledger {
  ledger.decode(saved) catch e { fail BadFile { message: "{path} is damaged: {e}" } }
}

// Prints one line on standard error, even if a sender has put a line break in it. Returns whether
// it was written.
fn tell(line: Str) -> Bool {
  Stderr.write("{printf.replace_control_chars(line)}\n") is :done
}
