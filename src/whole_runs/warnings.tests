// The warnings that point to a wrong result, or to a ruling that has stopped working.
import server/scenarios { CommandResult, run_command, write_file }
import ../helpers { calendar_with_names, csv_headings, mailbox_of, message_with }
import ../main {
  every_command, listing_of, mail_from, may_list, nobody, only_bo_li, printed_qualifiers,
  with_season,
}

test "a struck result causes no warning" with scenarios {
  with_season(() => {
    write_file("in", mail_from("kim@example.org", "Cup,2027-06-12,1,Di,W,HJ,1.70,\n"))
    expect run_command("update s may june in").stderr.count("warning: ") == 2
    expect not run_command("strike s --meet Cup --reason void").stderr.contains("warning")
    write_file("s/roster.csv", "address\nann@example.org\n")
    expect run_command("list s") == CommandResult { stdout: may_list }
  })
}

test "every command warns of an impossible mark, which counts until it's struck" with scenarios {
  warning = "warning: Di (id 3), 800m 2.05 at Cup on 2027-06-12 looks impossible"
  with_season(() => {
    write_file("in", mail_from("kim@example.org", "Cup,2027-06-12,3,Di,W,800m,2.05,\n"))
    expect run_command("update s in").stdout.contains(" 2.05 ")
    for command in every_command { expect run_command(command).stderr.count(warning) == 1 }

    expect not run_command("strike s --athlete 3 --reason slip").stderr.contains("warning")
    expect not run_command("update s in").stderr.contains("warning")
    expect run_command("restore s 2").stderr.contains(warning)
  })
}

test "every command warns of a ruling whose meet has lost its name on the calendar" with scenarios {
  (struck, sent, changed) =
    each(("Open", "RO", "Spring Open,2027-05-01,RO"), ("RO", "Open", "Open,2027-05-01,"))
  warning = "warning: ruling 2 names {struck}, which isn't on the calendar\n"
  with_season(() => {
    write_file("s/calendar.csv", calendar_with_names)
    row = "{sent},2027-05-01,101,Bo Li,W,100m,11.72,+1.0\n"
    write_file("may", mail_from("ann@example.org", row))
    expect run_command("update s may").stdout == only_bo_li
    expect run_command("strike s --athlete 7 --reason banned").exit_code == 0
    expect listing_of("strike s --meet '{struck}' --reason gauge", "made ruling 2") == nobody

    write_file("s/calendar.csv", "meet,date,also\n{changed}\n")
    for command in every_command { expect run_command(command).stderr.count(warning) == 1 }
    expect run_command("restore s 3").exit_code == 0
    outcome = run_command("list s")
    expect printed_qualifiers(outcome.stdout) == ["100m 11.72 Bo Li"] and outcome.stderr == warning

    // The old name is put back as another name.
    meet = changed.cut(',').0
    write_file("s/calendar.csv", "meet,date,also\n{changed}\n{meet},2027-05-01,{struck}\n")
    expect run_command("list s") == CommandResult { stdout: nobody }
  })
}

// Updates from rows that end with a status and a place, and counts the results that "still count".
fn still_counting_after(rows: [Str], sender: Str = "kim@example.org") -> Int {
  results = "{csv_headings.trim()},status,place\n{rows.join("\n")}\n"
  write_file("in", mailbox_of([message_with(sender, [("a.csv", results)])]))
  outcome = run_command("update s in")
  expect outcome.exit_code == 0
  outcome.stderr.count(" still counts")
}

const good_sprint = "Open,2027-05-01,1,Bo,W,100m,11.70,+2.0,,"

test "a result still counts after a row disallows it, whichever comes first" with scenarios {
  correction = each(
    "Open,2027-05-01,1,Bo,W,100m,11.70,+2.1,,",
    "Open,2027-05-01,1,Bo,W,100m,11.70,+2.0,DQ,",
    "OPEN,2027-05-01,001,Bo Li,U20,100,0:11.70,+3.0,,",
    "open,2027-05-01,01,,,100 m,0:11.70,gale,,dsq",
  )
  rows = [good_sprint, correction, correction]
  with_season(() => {
    expect still_counting_after(each(rows, rows.reversed())) == 1

    // It's one warning even if two directors sent the result, and it's only about this run's mail.
    expect still_counting_after([good_sprint], "ann@example.org") == 0
    expect still_counting_after([correction]) == 1
    expect still_counting_after([correction], "eve@evil.test") == 0
    expect run_command("list s") == CommandResult { stdout: may_list }

    expect run_command("strike s --athlete 1 --reason corrected").exit_code == 0
    expect still_counting_after(rows) == 0
  })
}

test "a row about another result, or set aside for another reason, disallows nothing"
    with scenarios {
  ending = each("+2.1,,", "+2.0,DQ,")
  others = [
    "Open,2027-05-01,2,Bo,W,100m,11.70,{ending}",
    "Open,2027-05-01,1,Bo,W,200m,11.70,{ending}",
    "Cup,2027-05-01,1,Bo,W,100m,11.70,{ending}",
    "Open,2027-05-02,1,Bo,W,100m,11.70,{ending}",
    "Open,2027-05-01,1,Bo,W,100m,11.71,{ending}",
    "Open,2027-05-01,1,Bo,W,100m,,{ending}",
    "Open,2027-05-01,1,Bo,W,100m,11.70,{ending},one too many",
    "Open,2027-05-01,1,Bo,W,100m,11.70,NWI,,",
    "Open,2027-05-01,1,Bo,W,100m,11.70,+2.04,,",
  ]
  with_season(() => {
    write_file("s/calendar.csv", "{helpers.calendar}Cup,2027-05-01\n")
    expect still_counting_after([good_sprint] + others.map(row => row[..])) == 0
  })
}

test "a saved result whose sender is off the roster doesn't still count" with scenarios {
  with_season(() => {
    expect still_counting_after([good_sprint], "ann@example.org") == 0
    write_file("s/roster.csv", "address\nkim@example.org\n")
    expect still_counting_after([good_sprint.replace("+2.0", "+2.1")]) == 0
  })
}

test "a row disallows a result whichever of the meet's names each was sent under" with scenarios {
  names = ["Open", "RO", "42nd Open"]
  sent = good_sprint.replace("Open", each(names))
  correction = "{each(names)},2027-05-01,1,Bo,W,100m,11.70,{each("+2.1,,", "+2.0,DQ,")}"
  with_season(() => {
    write_file("s/calendar.csv", "{calendar_with_names}Relays,2027-05-01,RR\n")
    expect still_counting_after([sent, "RR,2027-05-01,1,Bo,W,100m,11.70,+2.1,,"]) == 0
    expect still_counting_after([correction, good_sprint.replace("Open", "ro")]) == 1
    expect run_command("update s in").stderr.contains("11.70 at Open on 2027-05-01 still counts")
  })
}
