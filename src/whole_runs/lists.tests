// Who is listed, and with which of their marks.
import server/scenarios { CommandResult, read_file, run_command, write_file }
import ../main { june_list, mail_from, may_list, nobody, with_season }

test "a best mark that misses the standard is only shown by bests" with scenarios {
  with_season(() => {
    expect run_command("bests s") == CommandResult { stdout: "No marks count yet.\n" }
    write_file("in", mail_from("ann@example.org", "Open,2027-05-01,1,Bo,W,100m,11.81,0.0\n"))
    expect run_command("update s in").stdout == nobody
    expect run_command("bests s").stdout.lines()[1..]
      == ["W         100m   11.81   0.0  Bo       1   Open  2027-05-01  no, needs 11.80"]
  })
}

test "a saved mark only counts while its meet and its sender are approved" with scenarios {
  (path, without, reason) = each(
    ("s/calendar.csv", "meet,date\nOpen,2027-05-01\n", "Cup on 2027-06-12 isn't on the calendar"),
    ("s/roster.csv", "address\nann@example.org\n", "kim@example.org isn't on the roster"),
  )
  with_season(() => {
    expect run_command("update s may june").stdout == june_list
    original = read_file(path) else panic("the season has that file")
    write_file(path, without)
    expect run_command("list s") == CommandResult {
      stdout: may_list,
      stderr: "warning: a saved mark no longer counts: Bo, 100m 11.65: {reason}\n",
    }

    expect run_command("update s may").stdout == may_list
    write_file(path, original)
    expect run_command("list s") == CommandResult { stdout: june_list }
  })
}

test "of two equal marks on one day, the first to be read is kept from run to run" with scenarios {
  (first, second) = each(("+1.0", "-1.0"), ("-1.0", "+1.0"))
  rows = [first, second].map(wind => "Open,2027-05-01,1,Bo,W,100m,11.70,{wind}\n")
  with_season(() => {
    for batch in [rows, rows.reversed()] {
      write_file("in", mail_from("ann@example.org", batch.join("")))
      expect run_command("update s in").stdout == may_list.replace("+2.0", first)
    }
  })
}

test "an athlete whose leading zero was dropped is listed once, with the id of the best mark"
    with scenarios {
  from_ann = """
    Open,2027-05-01,0101,Al Reyes,M,800m,1:52.00,
    Open,2027-05-01,0205,Ed Novak,M,800m,1:52.50,
    Open,2027-05-01,203,Cy Dunn,M,800m,1:52.50,
    Open,2027-05-01,A01,Gus Hale,M,800m,1:52.80,
    Open,2027-05-01,A1,Ian Bell,M,800m,1:52.90,
    """
  from_kim = """
    Cup,2027-06-12,101,Al Reyes,M,800m,1:51.00,
    Cup,2027-06-12,205,Ed Novak,M,800m,1:52.70,
    """
  with_season(() => {
    write_file(
      "in",
      mail_from("ann@example.org", from_ann) + mail_from("kim@example.org", from_kim),
    )
    expect run_command("update s in") == CommandResult {
      stdout: """
        Category  Event     Mark  Wind  Athlete   ID    Meet  Date
        M         800m   1:51.00        Al Reyes  101   Cup   2027-06-12
        M         800m   1:52.50        Cy Dunn   203   Open  2027-05-01
        M         800m   1:52.50        Ed Novak  0205  Open  2027-05-01
        M         800m   1:52.80        Gus Hale  A01   Open  2027-05-01
        M         800m   1:52.90        Ian Bell  A1    Open  2027-05-01

        """,
      stderr: "read 2 messages: 7 results counted (7 new), 0 set aside\n",
    }
  })
}

test "leading zeros are ignored in saved results too, and in the warning about two names"
    with scenarios {
  results = [
    `"meet":"Open","date":"2027-05-01","athlete_id":"0101","athlete":"Al Reyes","mark":"1:51.00"`,
    `"meet":"Cup","date":"2027-06-12","athlete_id":"101","athlete":"Alan Reyes","mark":"1:52.00"`,
  ].map(own => `{"sender":"ann@example.org","category":"M","event":"800m",` + own + `}`)
  with_season(() => {
    write_file("s/results.json", `{"results":[` + results.join(",") + `]}`)
    expect run_command("list s") == CommandResult {
      stdout: """
        Category  Event     Mark  Wind  Athlete   ID    Meet  Date
        M         800m   1:51.00        Al Reyes  0101  Open  2027-05-01

        """,
      stderr: "warning: Al Reyes and Alan Reyes share the id 101, so they count as one athlete\n",
    }
  })
}
