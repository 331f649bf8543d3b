// The command line, and all of the program's files and output.
import cli
import io
import json
import printf
import system
import extra/mbox
import ./amendments { Amendment }
import ./intake { Intake }
import ./ledger { Ledger }
import ./lists
import ./results { Attempt, MeetResult }
import ./rulings { Register, Ruling }
import ./season { Season }
import ./sheets
import ./terms { Terms }
import ./warnings

// Tracks who has met the championship standards. SEASON is a folder that holds roster.csv,
// calendar.csv and standards.csv.
type Command =
  // add the results in mbox files, and list the qualifiers
  | update(season: cli.File, mail: Mailboxes)
  | list(season: cli.File)   // list the qualifiers
  | bests(season: cli.File)  // list every athlete's best marks, qualified or not
  // make a ruling that strikes every result that fits all the options, and list the qualifiers
  | strike(season: cli.File, Terms)
  | restore(season: cli.File, number: Int)  // cancel a ruling, and list the qualifiers
  | rulings(season: cli.File)               // list the rulings in force

type Mailboxes = List<cli.File> where it.size > 0

Command is cli.Cli

// A file that can't be used. The message names it.
data BadFile { message: Text }

// What's kept from run to run. The saved results include the struck ones.
data Records { saved: List<MeetResult>, register: Register }

// Returns the results that aren't struck, and adds the warnings to `reports`. It takes the records,
// so that the results needn't be copied. `disallowed` is from any mail that this run has read.
fn Records.review(
  take self,
  season: Season,
  edit reports: List<Text>,
  disallowed: Set<Attempt> = Set(),
) -> List<MeetResult> {
  spec unstruck = (old @saved).filter(
    meet_result => not rulings.is_struck(old @register, season.calendar, meet_result)
  )
  claim result == unstruck
  claim before warnings.find(_, _, given, _) { given == unstruck }

  kept = @register.unstruck(season.calendar, take @saved)
  for warning in warnings.find(season, @register, kept, disallowed) {
    reports.push("warning: {warning}")
  }

  kept
}

// `io.update` takes turns with other runs, and leaves either the old file or the new one.
claim never uses files except [files.read, io.lock, io.update]
claim never uses io.update except [update, amend]

fn main() -> u8 {
  command = cli.read<Command>("qualifiers", reject_repeats: true) catch e { return cli.report(e) }
  var reports = List<Text>()
  listing = run(command, edit reports) catch e {
    message = match e {
      BadFile(bad) => bad.message
      rulings.NotInForce(wrong) => "ruling {wrong.number} isn't in force"
      mbox.TooLargeError(_) => panic("a message's size has no limit")
      io.Error(error) => "{error.unquoted()}"
    }

    return io.report(2, "qualifiers: {system.unquoted_line(message)}")
  }

  is_told = reports.all(line => tell(line))
  io.with_stdout(add => add(listing)) catch e {
    return io.report(3, "qualifiers: the list is incomplete: {e}")
  }

  if is_told { 0 } else { 3 }
}

// Returns the list to print, and adds the lines for standard error to `reports`.
fn run(command: Command, edit reports: List<Text>) -> Text {
  claim if command is not :update(_, _) { update never called }
  claim if command is not (:strike(_, _) | :restore(_, _)) { amend never called }

  // The lists and the warnings get all the saved results but the struck ones.
  claim before warnings.find(_, _, given, _) {
    last Register.unstruck returned kept and given == kept
  }

  claim before lists.qualifiers(_, given) { last Records.review returned kept and given == kept }
  claim before lists.best_marks(_, given) { last Records.review returned kept and given == kept }

  match command {
    :update(folder, mailboxes) => update(folder.path(), mailboxes, edit reports)
    :list(folder) => list_qualifiers(folder.path(), edit reports)
    :bests(folder) => list_bests(folder.path(), edit reports)
    :strike(folder, terms) =>
      amend(folder.path(), edit reports, (edit register) => register.strike(terms))
    :restore(folder, number) =>
      amend(folder.path(), edit reports, (edit register) => register.restore(number))
    :rulings(folder) => list_rulings(folder.path(), edit reports)
  }
}

// Saves nothing unless every mailbox can be read.
fn update(folder: Path, mailboxes: [cli.File], edit reports: List<Text>) -> Text {
  claim before io.update(_, _, _, _) {
    Intake.add_mailbox never failed and Intake.add_mailbox.calls.size == mailboxes.size
  }

  season = read_season(folder)
  intake = read_mail(season, mailboxes)
  (records, new_count) = save_results(folder, intake.eligible)
  reports.append(
    intake.explain(records.register, season.calendar, records.saved.last_items(new_count))
  )
  lists.qualifiers(season, records.review(season, edit reports, intake.disallowed))
}

// Makes or cancels a ruling.
fn amend<E>(
  folder: Path,
  edit reports: List<Text>,
  change: pure fn(edit Register) -> Ruling fails E,
) -> Text {
  season = read_season(folder)
  (records, amendment) = save_ruling(folder, change)
  reports.append(amendment.explain(season, records.saved))
  lists.qualifiers(season, records.review(season, edit reports))
}

fn list_qualifiers(folder: Path, edit reports: List<Text>) -> Text {
  season = read_season(folder)
  lists.qualifiers(season, read_records(folder).review(season, edit reports))
}

fn list_bests(folder: Path, edit reports: List<Text>) -> Text {
  season = read_season(folder)
  lists.best_marks(season, read_records(folder).review(season, edit reports))
}

fn list_rulings(folder: Path, edit reports: List<Text>) -> Text {
  season = read_season(folder)
  records = read_records(folder)
  listing = lists.rulings_in_force(records.register, season.calendar, records.saved)
  _ = records.review(season, edit reports)
  listing
}

fn read_season(folder: Path) -> Season {
  Season {
    roster: read_sheet("{folder}/roster.csv", season.read_roster),
    calendar: read_sheet("{folder}/calendar.csv", season.read_calendar),
    standards: read_sheet("{folder}/standards.csv", season.read_standards),
  }
}

fn read_sheet<T: Owned>(path: Path, parse: fn(Str) -> T fails sheets.Problem) -> T {
  text = io.read_text(path)
  parse(text) catch problem { fail BadFile { message: "{path}, {problem}" } }
}

fn read_mail(season: Season, mailboxes: [cli.File]) -> Intake {
  var intake = Intake.new()
  for mailbox in mailboxes {
    var reader = io.reader(mailbox.path())
    intake.add_mailbox(season, mailbox.text(), () => reader.next()) catch mbox.FormatError(e) {
      fail BadFile { message: "{mailbox.text()}: {e}" }
    }
  }

  intake
}

// Also returns how many of the results are new, which are the last ones in the records.
fn save_results(folder: Path, meet_results: [MeetResult]) -> (Records, Int) {
  // The mail may have been slow to read, so the rulings are only read now.
  _turn = take_turn(folder)
  register = read_saved(register_path(folder), rulings.decode)
  path = ledger_path(folder)
  var updated = Ledger.new(), new_count = 0
  io.update(path, contents => {
    updated = decode_saved(path, contents, ledger.decode)
    new_count = updated.add(meet_results)
    updated.encode()
  })

  (Records { saved: updated.meet_results(), register }, new_count)
}

// Saves nothing unless the results and the rulings can both be read.
fn save_ruling<E>(
  folder: Path,
  change: pure fn(edit Register) -> Ruling fails E,
) -> (Records, Amendment) {
  _turn = take_turn(folder)
  saved = read_saved(ledger_path(folder), ledger.decode).meet_results()
  path = register_path(folder)
  var made: Amendment? = none
  io.update(path, contents => {
    before = decode_saved(path, contents, rulings.decode)
    var after = copy before
    ruling = change(edit after)
    made = Amendment { ruling, before, after }
    after.encode()
  })

  amendment = made else panic("an update that succeeds has called its closure")
  (Records { saved, register: amendment.after }, amendment)
}

// A run that changes the results or the rulings reports on both, so neither may change under it.
fn take_turn(folder: Path) -> io.Lock { io.lock("{folder}/") }

// The rulings are read last, so a result that was struck before it was saved is never missed.
fn read_records(folder: Path) -> Records {
  saved = read_saved(ledger_path(folder), ledger.decode).meet_results()
  Records { saved, register: read_saved(register_path(folder), rulings.decode) }
}

fn ledger_path(folder: Path) -> Path { "{folder}/results.json" }

// They have a file of their own, so that the results can be deleted and read again from the mail.
fn register_path(folder: Path) -> Path { "{folder}/rulings.json" }

fn read_saved<T: Owned>(path: Path, decode: fn([u8]?) -> T fails json.Error) -> T {
  contents = io.read(path) catch io.Error { reason: :missing, .. } {
    return decode_saved(path, none, decode)
  }

  decode_saved(path, contents, decode)
}

fn decode_saved<T: Owned>(
  path: Path,
  contents: [u8]?,
  decode: fn([u8]?) -> T fails json.Error,
) -> T {
  decode(contents) catch e { fail BadFile { message: "{path} is damaged: {e}" } }
}

// Prints one line on standard error, even if a sender has put a line break in it. Returns whether
// it was written.
fn tell(line: Str) -> Bool {
  Stderr.write("{printf.replace_control_chars(line)}\n") is :done
}
