// Making, listing and cancelling rulings.
import server/scenarios { CommandResult, read_file, remove_file, run_command, write_file }
import ../helpers
import ../main {
  failure, june_list, listing_of, mail_from, may_list, nobody, printed_rows, with_season,
}

test "a struck result gives way to the athlete's next best, if there is one" with scenarios {
  with_season(() => {
    expect run_command("update s may june").stdout == june_list
    saved = read_file("s/results.json")
    expect run_command("strike s --meet cup --reason 'short track'")
      == CommandResult { stdout: may_list, stderr: "made ruling 1, which covers 1 saved result\n" }
    expect run_command("list s") == CommandResult { stdout: may_list }
    expect printed_rows(run_command("bests s").stdout)
      == ["W 100m 11.70 +2.0 Bo 1 Open 2027-05-01 yes"]

    expect run_command("strike s --athlete 01 --reason banned") == CommandResult {
      stdout: nobody,
      stderr: "made ruling 2, which covers 2 saved results\nno longer qualified: Bo (id 1), W 100m\n",
    }

    expect run_command("bests s") == CommandResult { stdout: "No marks count yet.\n" }
    expect read_file("s/results.json") == saved
  })
}

test "a ruling covers later mail from anyone, and outlasts the saved results" with scenarios {
  with_season(() => {
    expect run_command("strike s --meet Cup --reason 'short track'") == CommandResult {
      stdout: nobody,
      stderr: "made ruling 1, which covers 0 saved results\nwarning: ruling 1 covers no saved result\n",
    }

    write_file("in", mail_from("ann@example.org", "CUP,2027-06-12,001,Bo Li,w,100,11.65,0\n"))
    expect run_command("update s may june in june").stdout == may_list
    remove_file("s/results.json")
    expect run_command("update s june may").stdout == may_list
  })
}

test "a struck row is set aside each time, under the lowest ruling in force" with scenarios {
  with_season(() => {
    for command in [
      "strike s --athlete 1 --reason banned",
      "strike s --meet Cup --reason 'short track'",
      "strike s --athlete 1 --from 2027-06-01 --reason injured",
      "strike s --athlete 2 --reason 'too young'",
      "restore s 1",
    ] {
      expect run_command(command).exit_code == 0
    }

    // Cy's row wouldn't count anyway, so no ruling is named for it.
    for new_count in [1, 0] {
      expect run_command("update s june may june") == CommandResult {
        stdout: may_list,
        stderr: """
          set aside: may, message 1 (Results), a.csv, line 3: Cy, 100m 11.60: the wind was +2.1, which is over +2.0
          set aside: june, message 1 (Results), a.csv, line 2: Bo, 100m 11.65: it's struck by ruling 2: short track
          set aside: june, message 1 (Results), a.csv, line 2: Bo, 100m 11.65: it's struck by ruling 2: short track
          read 3 messages: 1 result counted ({new_count} new), 3 set aside

          """,
      }
    }
  })
}

test "a mark that was struck when it was read keeps its place in a tie" with scenarios {
  rows = "Open,2027-05-01,1,Bo,W,100m,11.70,+2.0\nCup,2027-05-01,1,Bo,W,100m,11.70,0.0\n"
  with_season(() => {
    write_file("s/calendar.csv", "{helpers.calendar}Cup,2027-05-01\n")
    write_file("in", mail_from("ann@example.org", rows))
    expect run_command("strike s --meet Open --reason void").exit_code == 0
    expect run_command("update s in").stdout.contains("Cup")
    expect run_command("restore s 1").stdout == may_list
  })
}

test "a strike that's refused changes nothing" with scenarios {
  options = each(
    "--reason slip --event 100m",
    "--athlete 1",
    "--athlete 1 --reason ' '",
    "--athlete 1 --reason 'a\nb'",
    "--athlete 1 --athlete 2 --reason slip",
    "--athlete 1 --mark 11.70 --reason slip",
  )
  with_season(() => {
    outcome = run_command("strike s {options}")
    expect outcome.exit_code == 2 and outcome.stdout == ""
    expect read_file("s/rulings.json") is none
  })
}

test "restore brings back what no other ruling covers, and needs no mail" with scenarios {
  with_season(() => {
    expect run_command("strike s --meet Cup --reason 'short track'").exit_code == 0
    expect run_command("strike s --athlete 1 --reason banned").exit_code == 0
    expect run_command("update s may june").stdout == nobody
    expect run_command("restore s 2") == CommandResult {
      stdout: may_list,
      stderr: "cancelled ruling 2, which covers 2 saved results\nnow qualified: Bo (id 1), W 100m\n",
    }

    expect run_command("restore s 1") == CommandResult {
      stdout: june_list,
      stderr: "cancelled ruling 1, which covers 1 saved result\n",
    }

    expect run_command("list s") == CommandResult { stdout: june_list }
  })
}

test "restoring a number that isn't in force changes nothing" with scenarios {
  with_season(() => {
    expect run_command("restore s 1") == failure("ruling 1 isn't in force")
    expect read_file("s/rulings.json") is none
    expect run_command("strike s --meet Cup --reason void").exit_code == 0
    expect run_command("restore s 1") == CommandResult {
      stdout: nobody,
      stderr: "cancelled ruling 1, which covers 0 saved results\n",
    }

    saved = read_file("s/rulings.json")
    for number in [-1, 0, 1, 2] {
      expect run_command("restore s {number}") == failure("ruling {number} isn't in force")
    }

    expect run_command("restore s one").exit_code == 2
    expect read_file("s/rulings.json") == saved
  })
}

test "rulings lists those in force, with their options as typed but in order" with scenarios {
  backwards = "--to 2027-06-12 --from 2027-05-01 --mark 0:11.65 --event 100 --category w"
  with_season(() => {
    expect run_command("rulings s") == CommandResult { stdout: "No rulings.\n" }
    for command in [
      "update s may june",
      "strike s --athlete 1 --reason banned",
      "strike s --meet Open --reason void",
      "strike s --reason 'timer, or gun' {backwards} --meet CUP --athlete 01",
      "strike s --meet Fete --reason 'a\u{1b}[2J'",
      "restore s 2",
    ] {
      expect run_command(command).exit_code == 0
    }

    expect run_command("rulings s") == CommandResult {
      stdout: """
        1 (2 results): athlete 1: banned
        3 (1 result): athlete 01, meet CUP, category w, event 100, mark 0:11.65, from 2027-05-01, to 2027-06-12: timer, or gun
        4 (0 results): meet Fete: a\u{fffd}[2J

        """,
      stderr: "warning: ruling 4 names Fete, which isn't on the calendar\n",
    }

    for number in [1, 3, 4] { expect run_command("restore s {number}").exit_code == 0 }
    expect run_command("rulings s") == CommandResult { stdout: "No rulings.\n" }
  })
}

test "the owner's own example of striking and restoring" with scenarios {
  at_open = """
    Open,2027-05-01,201,Al Reyes,M,800m,1.52,
    Open,2027-05-01,203,Cy Dunn,M,800m,1:52.50,
    Open,2027-05-01,202,Ed Novak,M,long jump,7.50,+1.0
    Open,2027-05-01,101,Bo Li,W,100m,11.75,+0.5

    """
  at_cup = """
    Cup,2027-06-12,201,Al Reyes,M,800m,1:54.00,
    Cup,2027-06-12,202,Ed Novak,M,long jump,7.81,+1.4
    Cup,2027-06-12,101,Bo Li,W,100m,11.60,+1.2

    """
  late = """
    Open,2027-05-01,201,Al Reyes,M,800m,1:52.00,
    Cup,2027-06-12,204,Gus Hale,M,Long Jump,7.60,+0.8

    """
  correction = "Cup,2027-06-12,101,Bo Li,W,100m,11.60,+2.1\n"
  with_season(() => {
    (ann, kim) = ("ann@example.org", "kim@example.org")
    write_file(
      "m.mbox",
      mail_from(ann, at_open) + mail_from(kim, at_cup) + mail_from(kim, correction),
    )
    write_file("late.mbox", mail_from(ann, late))

    expect listing_of("update s m.mbox", "still counts") == """
      Category  Event         Mark  Wind  Athlete   ID   Meet  Date
      M         800m          1.52        Al Reyes  201  Open  2027-05-01
      M         800m       1:52.50        Cy Dunn   203  Open  2027-05-01
      M         long jump     7.81  +1.4  Ed Novak  202  Cup   2027-06-12
      W         100m         11.60  +1.2  Bo Li     101  Cup   2027-06-12

      """

    expect listing_of("strike s --event LJ --meet cup --reason 'faulty gauge'", "looks impossible")
      == """
        Category  Event         Mark  Wind  Athlete   ID   Meet  Date
        M         800m          1.52        Al Reyes  201  Open  2027-05-01
        M         800m       1:52.50        Cy Dunn   203  Open  2027-05-01
        M         long jump     7.50  +1.0  Ed Novak  202  Open  2027-05-01
        W         100m         11.60  +1.2  Bo Li     101  Cup   2027-06-12

        """

    expect listing_of(
      "strike s --reason 'typing slip' --athlete 0201 --event 800m --mark 1.52",
      "no longer qualified",
    ) == """
      Category  Event         Mark  Wind  Athlete   ID   Meet  Date
      M         800m       1:52.50        Cy Dunn   203  Open  2027-05-01
      M         long jump     7.50  +1.0  Ed Novak  202  Open  2027-05-01
      W         100m         11.60  +1.2  Bo Li     101  Cup   2027-06-12

      """

    expect listing_of("update s m.mbox late.mbox", "ruling 1") == """
      Category  Event         Mark  Wind  Athlete   ID   Meet  Date
      M         800m       1:52.00        Al Reyes  201  Open  2027-05-01
      M         800m       1:52.50        Cy Dunn   203  Open  2027-05-01
      M         long jump     7.50  +1.0  Ed Novak  202  Open  2027-05-01
      W         100m         11.60  +1.2  Bo Li     101  Cup   2027-06-12

      """

    expect listing_of(
      "strike s --athlete 202 --to 2027-12-31 --from 2027-06-12 --reason banned",
      "ruling 3",
    ) == """
      Category  Event         Mark  Wind  Athlete   ID   Meet  Date
      M         800m       1:52.00        Al Reyes  201  Open  2027-05-01
      M         800m       1:52.50        Cy Dunn   203  Open  2027-05-01
      M         long jump     7.50  +1.0  Ed Novak  202  Open  2027-05-01
      W         100m         11.60  +1.2  Bo Li     101  Cup   2027-06-12

      """

    expect listing_of("restore s 1", "now qualified") == """
      Category  Event         Mark  Wind  Athlete   ID   Meet  Date
      M         800m       1:52.00        Al Reyes  201  Open  2027-05-01
      M         800m       1:52.50        Cy Dunn   203  Open  2027-05-01
      M         long jump     7.60  +0.8  Gus Hale  204  Cup   2027-06-12
      M         long jump     7.50  +1.0  Ed Novak  202  Open  2027-05-01
      W         100m         11.60  +1.2  Bo Li     101  Cup   2027-06-12

      """

    expect run_command("restore s 1") == failure("ruling 1 isn't in force")
    expect run_command("rulings s") == CommandResult {
      stdout: """
        2 (1 result): athlete 0201, event 800m, mark 1.52: typing slip
        3 (1 result): athlete 202, from 2027-06-12, to 2027-12-31: banned

        """,
    }
  })
}
