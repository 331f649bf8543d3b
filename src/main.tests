// These tests run the real main on a simulated machine.
import server/scenarios { CommandResult, read_file, run_command, start_command, write_file }
import ./helpers { calendar_with_names, csv_headings, mailbox_of, message_with }

// Runs a test's commands on a machine that has the season s, and the mailboxes may and june.
pub fn with_season(scene: fn()) {
  may = mail_from(
    "Ann <ann@example.org>",
    "Open,2027-05-01,1,Bo,W,100m,11.70,+2.0\nOpen,2027-05-01,2,Cy,W,100m,11.60,+2.1\n",
  )
  june = mail_from("kim@example.org", "Cup,2027-06-12,1,Bo,W,100m,11.65,-0.2\n")
  files: List<(Str, [u8])> = [
    ("s/roster.csv", helpers.roster),
    ("s/calendar.csv", helpers.calendar),
    ("s/standards.csv", helpers.standards),
    ("may", may),
    ("june", june),
  ]
  scenarios.run(main, autostart: false, files: files, scene)
}

// Each command once, as it can be run on that machine.
pub const every_command: [Str] = [
  "update s may",
  "list s",
  "bests s",
  "strike s --meet a --reason b",
  "restore s 1",
  "rulings s",
]

pub fn mail_from(sender: Str, rows: Str) -> Text {
  mailbox_of([message_with(sender, [("a.csv", "{csv_headings}{rows}")])])
}

pub fn update_from_ann(results: Str) -> CommandResult {
  write_file("in", mailbox_of([message_with("ann@example.org", [("r.csv", results)])]))
  run_command("update s in")
}

// What the commands print.
const list_headings = "Category  Event   Mark  Wind  Athlete  ID  Meet  Date\n"
pub const may_list = "{list_headings}W         100m   11.70  +2.0  Bo       1   Open  2027-05-01\n"
pub const june_list = "{list_headings}W         100m   11.65  -0.2  Bo       1   Cup   2027-06-12\n"
pub const nobody = "Nobody has qualified yet.\n"

pub const only_bo_li = """
  Category  Event   Mark  Wind  Athlete  ID   Meet  Date
  W         100m   11.72  +1.0  Bo Li    101  Open  2027-05-01

  """

// How a command ends if it's stopped by a mistake.
pub fn failure(message: Str) -> CommandResult {
  CommandResult { exit_code: 2, stderr: "qualifiers: {message}\n" }
}

// Returns what a command lists. It has to succeed, with these words on standard error.
pub fn listing_of(command: Str, words: Str) -> Text {
  outcome = run_command(command)
  expect outcome.exit_code == 0 and outcome.stderr.contains(words)
  outcome.stdout
}

// Returns the event, the mark and the athlete from each row of a printed list.
pub fn printed_qualifiers(listing: Str) -> List<Text> {
  lines = listing.lines()[1..].map(line => {
    cells = line.split_text("  ").map(cell => cell.trim()).filter(cell => cell != "")
    "{cells[1]} {cells[2]} {cells[cells.size - 4]}"
  })

  lines.sorted()
}

// Returns the rows of a printed list, with single spaces.
pub fn printed_rows(listing: Str) -> List<Text> {
  listing.lines()[1..].map(line => line.words().list().join(" "))
}

test "an update lists the qualifiers, and reports what it set aside" with scenarios {
  with_season(() => {
    expect run_command("list s") == CommandResult { stdout: nobody }
    expect run_command("update s may") == CommandResult {
      stdout: may_list,
      stderr: """
        set aside: may, message 1 (Results), a.csv, line 3: Cy, 100m 11.60: the wind was +2.1, which is over +2.0
        read 1 message: 1 result counted (1 new), 1 set aside

        """,
    }

    expect run_command("list s") == CommandResult { stdout: may_list }
  })
}

test "every report and warning is printed, and each mailbox numbers its own messages"
    with scenarios {
  with_season(() => {
    rows = ["1,Di,W,HJ,1.70,", "1,Bo,W,PV,4.00,", "3,Em,W,SP,NM,"]
    write_file(
      "in",
      mail_from("kim@example.org", rows.map(row => "Cup,2027-06-12,{row}\n").join("")),
    )
    expect run_command("update s may in").stderr == """
      set aside: may, message 1 (Results), a.csv, line 3: Cy, 100m 11.60: the wind was +2.1, which is over +2.0
      set aside: in, message 1 (Results), a.csv, line 4: mark "NM" must be in metres, such as 7.81
      read 2 messages: 3 results counted (3 new), 2 set aside
      warning: W high jump has marks, but no standard
      warning: W pole vault has marks, but no standard
      warning: Bo and Di share the id 1, so they count as one athlete

      """
  })
}

test "a sender can't add a line to the report" with scenarios {
  with_season(() => {
    write_file("in", mailbox_of(["From: eve@evil.test\nSubject: =?utf-8?Q?a=0Ab=1B?=\n\nHi\n"]))
    expect run_command("update s in").stderr.lines()[0]
      == "set aside: in, message 1 (a\u{fffd}b\u{fffd}): eve@evil.test isn't on the roster"
  })
}

test "a file that can't be used stops the run, and nothing is saved" with scenarios {
  with_season(() => {
    expect run_command("update s may july") == failure("july: no such file or folder")
    expect run_command("update s may s/roster.csv") == failure(
      "s/roster.csv: the file isn't an mbox, because it doesn't begin with a From line that ends in LF or CR LF"
    )
    expect run_command("update s may s") == failure("s: it's a folder")
    expect run_command("update t may") == failure("t/roster.csv: no such file or folder")
    expect run_command("update s").exit_code == 2
    write_file("s/calendar.csv", "meet,date\n,2027-05-01\n")
    expect run_command("update s may")
      == failure("s/calendar.csv, line 2: meet \"\" can't be blank")
    expect read_file("s/results.json") is none
  })
}

test "a reader that goes away ends the tool with 141" with scenarios {
  with_season(() => {
    process = start_command("list s")
    process.close_output()
    expect process.wait_for_exit(1m) == 141
  })
}

test "a line break in a cell of the season's own files stops the run" with scenarios {
  (path, start) = each(
    ("s/roster.csv", "address,note\nann@example.org"),
    ("s/calendar.csv", "meet,date,note\nOpen,2027-05-01"),
    ("s/standards.csv", "category,event,standard,note\nM,800m,1:53.00"),
  )
  with_season(() => {
    write_file(path, "{start},\"Riverside\nweekends only\"\n")
    expect run_command("list s") == failure(
      "{path}, line 2: a quote runs on into the rows below, which are left out too, down to line 3"
    )
  })
}

test "a struck result causes no warning" with scenarios {
  with_season(() => {
    write_file("in", mail_from("kim@example.org", "Cup,2027-06-12,1,Di,W,HJ,1.70,\n"))
    expect run_command("update s may june in").stderr.count("warning: ") == 2
    expect not run_command("strike s --meet Cup --reason void").stderr.contains("warning")
    write_file("s/roster.csv", "address\nann@example.org\n")
    expect run_command("list s") == CommandResult { stdout: may_list }
  })
}

test "every command warns of an impossible mark, which counts until it's struck" with scenarios {
  warning = "warning: Di (id 3), 800m 2.05 at Cup on 2027-06-12 looks impossible"
  with_season(() => {
    write_file("in", mail_from("kim@example.org", "Cup,2027-06-12,3,Di,W,800m,2.05,\n"))
    expect run_command("update s in").stdout.contains(" 2.05 ")
    for command in every_command { expect run_command(command).stderr.count(warning) == 1 }

    expect not run_command("strike s --athlete 3 --reason slip").stderr.contains("warning")
    expect not run_command("update s in").stderr.contains("warning")
    expect run_command("restore s 2").stderr.contains(warning)
  })
}

// Updates from rows that end with a status and a place, and counts the results that "still count".
fn still_counting_after(rows: [Str], sender: Str = "kim@example.org") -> Int {
  results = "{csv_headings.trim()},status,place\n{rows.join("\n")}\n"
  write_file("in", mailbox_of([message_with(sender, [("a.csv", results)])]))
  outcome = run_command("update s in")
  expect outcome.exit_code == 0
  outcome.stderr.count(" still counts")
}

const good_sprint = "Open,2027-05-01,1,Bo,W,100m,11.70,+2.0,,"

test "a result still counts after a row disallows it, whichever comes first" with scenarios {
  correction = each(
    "Open,2027-05-01,1,Bo,W,100m,11.70,+2.1,,",
    "Open,2027-05-01,1,Bo,W,100m,11.70,+2.0,DQ,",
    "OPEN,2027-05-01,001,Bo Li,U20,100,0:11.70,+3.0,,",
    "open,2027-05-01,01,,,100 m,0:11.70,gale,,dsq",
  )
  rows = [good_sprint, correction, correction]
  with_season(() => {
    expect still_counting_after(each(rows, rows.reversed())) == 1

    // It's one warning even if two directors sent the result, and it's only about this run's mail.
    expect still_counting_after([good_sprint], "ann@example.org") == 0
    expect still_counting_after([correction]) == 1
    expect still_counting_after([correction], "eve@evil.test") == 0
    expect run_command("list s") == CommandResult { stdout: may_list }

    expect run_command("strike s --athlete 1 --reason corrected").exit_code == 0
    expect still_counting_after(rows) == 0
  })
}

test "a row about another result, or set aside for another reason, disallows nothing"
    with scenarios {
  ending = each("+2.1,,", "+2.0,DQ,")
  others = [
    "Open,2027-05-01,2,Bo,W,100m,11.70,{ending}",
    "Open,2027-05-01,1,Bo,W,200m,11.70,{ending}",
    "Cup,2027-05-01,1,Bo,W,100m,11.70,{ending}",
    "Open,2027-05-02,1,Bo,W,100m,11.70,{ending}",
    "Open,2027-05-01,1,Bo,W,100m,11.71,{ending}",
    "Open,2027-05-01,1,Bo,W,100m,,{ending}",
    "Open,2027-05-01,1,Bo,W,100m,11.70,{ending},one too many",
    "Open,2027-05-01,1,Bo,W,100m,11.70,NWI,,",
    "Open,2027-05-01,1,Bo,W,100m,11.70,+2.04,,",
  ]
  with_season(() => {
    write_file("s/calendar.csv", "{helpers.calendar}Cup,2027-05-01\n")
    expect still_counting_after([good_sprint] + others.map(row => row[..])) == 0
  })
}

test "a saved result whose sender is off the roster doesn't still count" with scenarios {
  with_season(() => {
    expect still_counting_after([good_sprint], "ann@example.org") == 0
    write_file("s/roster.csv", "address\nkim@example.org\n")
    expect still_counting_after([good_sprint.replace("+2.0", "+2.1")]) == 0
  })
}

test "a row disallows a result whichever of the meet's names each was sent under" with scenarios {
  names = ["Open", "RO", "42nd Open"]
  sent = good_sprint.replace("Open", each(names))
  correction = "{each(names)},2027-05-01,1,Bo,W,100m,11.70,{each("+2.1,,", "+2.0,DQ,")}"
  with_season(() => {
    write_file("s/calendar.csv", "{calendar_with_names}Relays,2027-05-01,RR\n")
    expect still_counting_after([sent, "RR,2027-05-01,1,Bo,W,100m,11.70,+2.1,,"]) == 0
    expect still_counting_after([correction, good_sprint.replace("Open", "ro")]) == 1
    expect run_command("update s in").stderr.contains("11.70 at Open on 2027-05-01 still counts")
  })
}

test "every command warns of a ruling whose meet has lost its name on the calendar" with scenarios {
  (struck, sent, changed) =
    each(("Open", "RO", "Spring Open,2027-05-01,RO"), ("RO", "Open", "Open,2027-05-01,"))
  warning = "warning: ruling 2 names {struck}, which isn't on the calendar\n"
  with_season(() => {
    write_file("s/calendar.csv", calendar_with_names)
    row = "{sent},2027-05-01,101,Bo Li,W,100m,11.72,+1.0\n"
    write_file("may", mail_from("ann@example.org", row))
    expect run_command("update s may").stdout == only_bo_li
    expect run_command("strike s --athlete 7 --reason banned").exit_code == 0
    expect listing_of("strike s --meet '{struck}' --reason gauge", "made ruling 2") == nobody

    write_file("s/calendar.csv", "meet,date,also\n{changed}\n")
    for command in every_command { expect run_command(command).stderr.count(warning) == 1 }
    expect run_command("restore s 3").exit_code == 0
    outcome = run_command("list s")
    expect printed_qualifiers(outcome.stdout) == ["100m 11.72 Bo Li"] and outcome.stderr == warning

    // The old name is put back as another name.
    meet = changed.cut(',').0
    write_file("s/calendar.csv", "meet,date,also\n{changed}\n{meet},2027-05-01,{struck}\n")
    expect run_command("list s") == CommandResult { stdout: nobody }
  })
}
