// A meet's other names, in the calendar's also column.
import server/scenarios { CommandResult, read_file, run_command, write_file }
import ../helpers { calendar_with_names }
import ../main {
  every_command, failure, listing_of, mail_from, may_list, nobody, printed_qualifiers, printed_rows,
  with_season,
}

test "a result under another name only counts while the calendar gives that name for its date"
    with scenarios {
  rows = "ro,2027-05-01,1,Bo,W,100m,11.70,+2.0\nRO,2027-05-02,2,Cy,W,100m,11.60,0.0\n"
  with_season(() => {
    write_file("s/calendar.csv", calendar_with_names)
    write_file("in", mail_from("ann@example.org", rows))
    outcome = run_command("update s in")
    expect printed_qualifiers(outcome.stdout) == ["100m 11.70 Bo"]
    expect outcome.stderr == """
      set aside: in, message 1 (Results), a.csv, line 3: Cy, 100m 11.60: RO on 2027-05-02 isn't on the calendar
      read 1 message: 1 result counted (1 new), 1 set aside

      """

    write_file("s/calendar.csv", calendar_with_names.replace("RO", ""))
    expect run_command("list s") == CommandResult {
      stdout: nobody,
      stderr: "warning: a saved mark no longer counts: Bo, 100m 11.70: ro on 2027-05-01 isn't on the calendar\n",
    }

    write_file("s/calendar.csv", calendar_with_names)
    expect run_command("list s") == CommandResult { stdout: outcome.stdout }
  })
}

test "a name for two meets stops every command, and nothing is changed" with scenarios {
  with_season(() => {
    expect run_command("update s june").exit_code == 0
    expect run_command("strike s --meet Cup --reason void").exit_code == 0
    saved = (read_file("s/results.json"), read_file("s/rulings.json"))
    write_file("s/calendar.csv", "{calendar_with_names}Relays,2027-05-01,RO\n")
    for command in every_command {
      expect run_command(command)
        == failure(`s/calendar.csv, line 6: "RO" stands for both Open and Relays on 2027-05-01`)
    }

    expect (read_file("s/results.json"), read_file("s/rulings.json")) == saved
  })
}

test "another name is shown as the calendar now has its meet, and the meet's own as it was sent"
    with scenarios {
  rows = "ro,2027-05-01,1,Bo,W,100m,11.70,+2.0\nOPEN,2027-05-01,2,Cy,W,100m,11.75,0.0\n"
  with_season(() => {
    write_file("s/calendar.csv", calendar_with_names)
    write_file("in", mail_from("ann@example.org", rows))
    cy = "W 100m 11.75 0.0 Cy 2 OPEN 2027-05-01"
    expect printed_rows(run_command("update s in").stdout)
      == ["W 100m 11.70 +2.0 Bo 1 Open 2027-05-01", cy]

    write_file("s/calendar.csv", "meet,date,also\nOpen,2027-05-01,\nRelays,2027-05-01,RO\n")
    expect printed_rows(run_command("bests s").stdout)
      == ["W 100m 11.70 +2.0 Bo 1 Relays 2027-05-01 yes", "{cy} yes"]
  })
}

test "a struck result can't return by being mailed under another of its meet's names"
    with scenarios {
  meet = each("Open", "RO")
  rows = ["Open", "RO", "42nd Open"].map(name => "{name},2027-05-01,1,Bo,W,100m,11.70,+2.0\n")
  with_season(() => {
    write_file("s/calendar.csv", calendar_with_names)
    expect run_command("update s may").stdout == may_list
    expect run_command("strike s --meet {meet} --reason void") == CommandResult {
      stdout: nobody,
      stderr: "made ruling 1, which covers 1 saved result\nno longer qualified: Bo (id 1), W 100m\n",
    }

    write_file("in", mail_from("ann@example.org", rows.join("")))
    outcome = run_command("update s in")
    expect outcome.stdout == nobody and outcome.stderr.count("struck by ruling 1: void") == 3
    expect outcome.stderr.ends_with("0 results counted (0 new), 3 set aside\n")
    expect run_command("rulings s")
      == CommandResult { stdout: "1 (3 results): meet {meet}: void\n" }
    expect run_command("restore s 1") == CommandResult {
      stdout: may_list,
      stderr: "cancelled ruling 1, which covers 3 saved results\nnow qualified: Bo (id 1), W 100m\n",
    }
  })
}

test "a ruling goes by the calendar as it now stands" with scenarios {
  with_season(() => {
    write_file("s/calendar.csv", "{helpers.calendar}RO,2027-05-01\n")
    write_file("in", mail_from("ann@example.org", "RO,2027-05-01,2,Cy,W,100m,11.75,0.0\n"))
    expect run_command("update s may in").exit_code == 0
    expect run_command("strike s --meet RO --reason void").stdout == may_list
    write_file("s/calendar.csv", calendar_with_names)
    expect run_command("list s") == CommandResult { stdout: nobody }
    write_file("s/calendar.csv", helpers.calendar)
    expect run_command("list s") == CommandResult {
      stdout: may_list,
      stderr: "warning: ruling 1 names RO, which isn't on the calendar\n",
    }
  })
}

const owners_calendar = """
  meet,date,also
  Open,2027-05-01,42nd Open
  Open,2027-05-01,RO 2027
  Cup,2027-06-12,

  """

test "the owner's own example of a meet's other names" with scenarios {
  at_open = """
    42nd Open,2027-05-01,203,Cy Dunn,M,800m,1:52.00,
    ro  2027,2027-05-01,202,Ed Novak,M,LJ,7.55,+1.4
    RO 2027,2027-05-01,202,Ed Novak,M,LJ,7.90,+2.1
    Open,2027-05-01,101,Bo Li,W,100m,11.72,+2.0
    RO 2027,2027-05-01,102,Di Moss,W,100m,11.95,-0.3

    """
  at_cup = "CUP,2027-06-12,203,Cy Dunn,M,800m,1:52.90,\n"
  wrong_day = "RO 2027,2027-06-12,102,Di Moss,W,100m,11.60,+0.5\n"
  listed = """
    Category  Event         Mark  Wind  Athlete   ID   Meet  Date
    M         800m       1:52.00        Cy Dunn   203  Open  2027-05-01
    M         long jump     7.55  +1.4  Ed Novak  202  Open  2027-05-01
    W         100m         11.72  +2.0  Bo Li     101  Open  2027-05-01

    """
  with_season(() => {
    (ann, kim) = ("ann@example.org", "kim@example.org")
    write_file("s/calendar.csv", owners_calendar)
    write_file("a.mbox", mail_from(ann, at_open) + mail_from(kim, at_cup))
    write_file("b.mbox", mail_from(ann, wrong_day))
    expect listing_of("update s a.mbox", "5 results counted (5 new), 1 set aside") == listed
    expect listing_of("update s b.mbox", "isn't on the calendar") == listed

    write_file("s/calendar.csv", owners_calendar.replace("Open,2027-05-01,42nd Open\n", ""))
    expect listing_of("list s", "no longer counts") == """
      Category  Event         Mark  Wind  Athlete   ID   Meet  Date
      M         800m       1:52.90        Cy Dunn   203  CUP   2027-06-12
      M         long jump     7.55  +1.4  Ed Novak  202  Open  2027-05-01
      W         100m         11.72  +2.0  Bo Li     101  Open  2027-05-01

      """

    write_file("s/calendar.csv", owners_calendar)
    expect listing_of("bests s", "") == """
      Category  Event         Mark  Wind  Athlete   ID   Meet  Date        Qualified
      M         800m       1:52.00        Cy Dunn   203  Open  2027-05-01  yes
      M         long jump     7.55  +1.4  Ed Novak  202  Open  2027-05-01  yes
      W         100m         11.72  +2.0  Bo Li     101  Open  2027-05-01  yes
      W         100m         11.95  -0.3  Di Moss   102  Open  2027-05-01  no, needs 11.80

      """

    for name in ["RO 2027", "Open"] {
      write_file("s/calendar.csv", "{owners_calendar}Valley Relays,2027-05-01,{name}\n")
      expect run_command("list s") == failure(
        "s/calendar.csv, line 5: \"{name}\" stands for both Open and Valley Relays on 2027-05-01"
      )
    }
  })
}

test "the owner's own example of one name for two meets on different dates" with scenarios {
  rows = """
    Club Meet,2027-05-01,203,Cy Dunn,M,800m,1:52.00,
    Club Meet,2027-06-12,201,Al Reyes,M,800m,1:51.50,

    """
  calendar = """
    meet,date,also
    Open,2027-05-01,Club Meet
    Cup,2027-06-12,Club Meet

    """
  with_season(() => {
    write_file("s/calendar.csv", calendar)
    write_file("c.mbox", mail_from("ann@example.org", rows))
    expect listing_of("update s c.mbox", "2 results counted") == """
      Category  Event     Mark  Wind  Athlete   ID   Meet  Date
      M         800m   1:51.50        Al Reyes  201  Cup   2027-06-12
      M         800m   1:52.00        Cy Dunn   203  Open  2027-05-01

      """
  })
}
