// Runs the real main on a simulated machine. This file has the helpers for that, and the tests of
// what's printed and of the exit codes. The other tests are in whole_runs/, a file for each
// subject.
import server/scenarios { CommandResult, read_file, run_command, start_command, write_file }
import ./helpers { mailbox_of, message_from, message_with }

// Runs a test's commands on a machine that has the season s, and the mailboxes may and june.
pub fn with_season(scene: fn()) {
  may = mail_from(
    "Ann <ann@example.org>",
    "Open,2027-05-01,1,Bo,W,100m,11.70,+2.0\nOpen,2027-05-01,2,Cy,W,100m,11.60,+2.1\n",
  )
  june = mail_from("kim@example.org", "Cup,2027-06-12,1,Bo,W,100m,11.65,-0.2\n")
  files: List<(Str, [u8])> = [
    ("s/roster.csv", helpers.roster),
    ("s/calendar.csv", helpers.calendar),
    ("s/standards.csv", helpers.standards),
    ("may", may),
    ("june", june),
  ]
  scenarios.run(main, autostart: false, files: files, scene)
}

// Each command once, as it can be run on that machine.
pub const every_command: [Str] = [
  "update s may",
  "list s",
  "bests s",
  "strike s --meet a --reason b",
  "restore s 1",
  "rulings s",
]

pub fn mail_from(sender: Str, rows: Str) -> Text { mailbox_of([message_from(sender, rows)]) }

pub fn update_from_ann(results: Str) -> CommandResult {
  write_file("in", mailbox_of([message_with("ann@example.org", [("r.csv", results)])]))
  run_command("update s in")
}

// What the commands print.
const list_headings = "Category  Event   Mark  Wind  Athlete  ID  Meet  Date\n"
pub const may_list = "{list_headings}W         100m   11.70  +2.0  Bo       1   Open  2027-05-01\n"
pub const june_list = "{list_headings}W         100m   11.65  -0.2  Bo       1   Cup   2027-06-12\n"
pub const nobody = "Nobody has qualified yet.\n"

pub const only_bo_li = """
  Category  Event   Mark  Wind  Athlete  ID   Meet  Date
  W         100m   11.72  +1.0  Bo Li    101  Open  2027-05-01

  """

// How a command ends if it's stopped by a mistake.
pub fn failure(message: Str) -> CommandResult {
  CommandResult { exit_code: 2, stderr: "qualifiers: {message}\n" }
}

// Returns what a command lists. It has to succeed, with these words on standard error.
pub fn listing_of(command: Str, words: Str) -> Text {
  outcome = run_command(command)
  expect outcome.exit_code == 0 and outcome.stderr.contains(words)
  outcome.stdout
}

// Returns the event, the mark and the athlete from each row of a printed list.
pub fn printed_qualifiers(listing: Str) -> List<Text> {
  lines = listing.lines()[1..].map(line => {
    cells = line.split_text("  ").map(cell => cell.trim()).filter(cell => cell != "")
    "{cells[1]} {cells[2]} {cells[cells.size - 4]}"
  })

  lines.sorted()
}

// Returns the rows of a printed list, with single spaces.
pub fn printed_rows(listing: Str) -> List<Text> {
  listing.lines()[1..].map(line => line.words().list().join(" "))
}

test "an update lists the qualifiers, and reports what it set aside" with scenarios {
  with_season(() => {
    expect run_command("list s") == CommandResult { stdout: nobody }
    expect run_command("update s may") == CommandResult {
      stdout: may_list,
      stderr: """
        set aside: may, message 1 (Results), a.csv, line 3: Cy, 100m 11.60: the wind was +2.1, which is over +2.0
        read 1 message: 1 result counted (1 new), 1 set aside

        """,
    }

    expect run_command("list s") == CommandResult { stdout: may_list }
  })
}

test "every report and warning is printed, and each mailbox numbers its own messages"
    with scenarios {
  with_season(() => {
    rows = ["1,Di,W,HJ,1.70,", "1,Bo,W,PV,4.00,", "3,Em,W,SP,NM,"]
    write_file(
      "in",
      mail_from("kim@example.org", rows.map(row => "Cup,2027-06-12,{row}\n").join("")),
    )
    expect run_command("update s may in").stderr == """
      set aside: may, message 1 (Results), a.csv, line 3: Cy, 100m 11.60: the wind was +2.1, which is over +2.0
      set aside: in, message 1 (Results), a.csv, line 4: mark "NM" must be in metres, such as 7.81
      read 2 messages: 3 results counted (3 new), 2 set aside
      warning: W high jump has marks, but no standard
      warning: W pole vault has marks, but no standard
      warning: Bo and Di share the id 1, so they count as one athlete

      """
  })
}

test "a sender can't add a line to the report" with scenarios {
  with_season(() => {
    write_file("in", mailbox_of(["From: eve@evil.test\nSubject: =?utf-8?Q?a=0Ab=1B?=\n\nHi\n"]))
    expect run_command("update s in").stderr.lines()[0]
      == "set aside: in, message 1 (a\u{fffd}b\u{fffd}): eve@evil.test isn't on the roster"
  })
}

test "a file that can't be used stops the run, and nothing is saved" with scenarios {
  with_season(() => {
    expect run_command("update s may july") == failure("july: no such file or folder")
    expect run_command("update s may s/roster.csv") == failure(
      "s/roster.csv: the file isn't an mbox, because it doesn't begin with a From line that ends in LF or CR LF"
    )
    expect run_command("update s may s") == failure("s: it's a folder")
    expect run_command("update t may") == failure("t/roster.csv: no such file or folder")
    expect run_command("update s").exit_code == 2
    write_file("s/calendar.csv", "meet,date\n,2027-05-01\n")
    expect run_command("update s may")
      == failure("s/calendar.csv, line 2: meet \"\" can't be blank")
    expect read_file("s/results.json") is none
  })
}

test "a line break in a cell of the season's own files stops the run" with scenarios {
  (path, start) = each(
    ("s/roster.csv", "address,note\nann@example.org"),
    ("s/calendar.csv", "meet,date,note\nOpen,2027-05-01"),
    ("s/standards.csv", "category,event,standard,note\nM,800m,1:53.00"),
  )
  with_season(() => {
    write_file(path, "{start},\"Riverside\nweekends only\"\n")
    expect run_command("list s") == failure("{path}, line 2: {helpers.stray_quote_to(3)}")
  })
}

test "a reader that goes away ends the tool with 141" with scenarios {
  with_season(() => {
    process = start_command("list s")
    process.close_output()
    expect process.wait_for_exit(1m) == 141
  })
}
