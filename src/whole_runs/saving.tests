// The saved results and rulings: damaged files, failures at any step, and two commands at once.
import server/scenarios {
  check_all_or_nothing, check_concurrent, read_file, run_command, write_file,
}
import ../main { every_command, failure, june_list, listing_of, with_season }

test "marks carry over between runs, and older or repeated mail changes nothing" with scenarios {
  with_season(() => {
    expect run_command("update s june").stdout == june_list
    expect run_command("update s may").stdout == june_list
    saved = read_file("s/results.json")
    expect run_command("update s may june").stderr
      .ends_with("2 results counted (0 new), 1 set aside\n")
    expect read_file("s/results.json") == saved
  })
}

const earlier_results = `
  {"results":[
    {"sender":"ann@example.org","meet":"Open","date":"2027-05-01","athlete_id":"101","athlete":"Bo Li","category":"W","event":"100m","mark":"11.72","wind":2.0},
    {"sender":"ann@example.org","meet":"Open","date":"2027-05-01","athlete_id":"201","athlete":"Al Reyes","category":"M","event":"800m","mark":"1:52.34"},
    {"sender":"ann@example.org","meet":"Open","date":"2027-05-01","athlete_id":"202","athlete":"Ed Novak","category":"M","event":"long jump","mark":"7.50","wind":1.0},
    {"sender":"kim@example.org","meet":"Cup","date":"2027-06-12","athlete_id":"101","athlete":"Bo Li","category":"W","event":"100m","mark":"11.60","wind":-0.4},
    {"sender":"kim@example.org","meet":"Cup","date":"2027-06-12","athlete_id":"202","athlete":"Ed Novak","category":"M","event":"long jump","mark":"7.81","wind":1.4}
  ]}
  `

const earlier_rulings = `
  {"rulings":[
    {"number":1,"is_in_force":false,"terms":{"reason":"banned","athlete":"101"}},
    {"number":2,"is_in_force":true,"terms":{"reason":"faulty gauge","meet":"Cup","event":"LJ","from":"2027-06-12","to":"2027-06-12"}}
  ]}
  `

test "the results and the rulings that an earlier version saved still open" with scenarios {
  with_season(() => {
    write_file("s/results.json", earlier_results)
    write_file("s/rulings.json", earlier_rulings)
    expect listing_of(
      "strike s --athlete 201 --reason ineligible",
      "made ruling 3, which covers 1 saved result",
    ) == """
      Category  Event       Mark  Wind  Athlete   ID   Meet  Date
      M         long jump   7.50  +1.0  Ed Novak  202  Open  2027-05-01
      W         100m       11.60  -0.4  Bo Li     101  Cup   2027-06-12

      """

    write_file("s/roster.csv", "address\nann@example.org\n")
    expect listing_of("list s", "Bo Li, 100m 11.60: kim@example.org isn't on the roster") == """
      Category  Event       Mark  Wind  Athlete   ID   Meet  Date
      M         long jump   7.50  +1.0  Ed Novak  202  Open  2027-05-01
      W         100m       11.72  +2.0  Bo Li     101  Open  2027-05-01

      """

    write_file("s/rulings.json", `{"rulings":[`)
    expect run_command("list s")
      == failure("s/rulings.json is damaged: must be JSON, but ends too soon")
  })
}

test "damaged results are never saved over" with scenarios {
  with_season(() => {
    write_file("s/results.json", "[]")
    for command in ["update s may", "list s"] {
      expect run_command(command) == failure("s/results.json is damaged: must be an object")
    }

    expect read_file("s/results.json") == "[]"
  })
}

test "results that can't be read aren't taken for an empty season" with scenarios {
  with_season(() => {
    write_file("s/results.json/inside", "")
    expect run_command(each("update s may", "list s", "bests s"))
      == failure("s/results.json: it's a folder")
  })
}

test "no ruling is made while the saved results are damaged" with scenarios {
  with_season(() => {
    write_file("s/results.json", "[]")
    expect run_command("strike s --meet Cup --reason void")
      == failure("s/results.json is damaged: must be an object")
    expect read_file("s/rulings.json") is none
  })
}

test "damaged rulings stop every command, and nothing is saved" with scenarios {
  with_season(() => {
    write_file("s/rulings.json", "[]")
    for command in every_command {
      expect run_command(command) == failure("s/rulings.json is damaged: must be an object")
    }

    expect read_file("s/rulings.json") == "[]" and read_file("s/results.json") is none
  })
}

test "rulings that can't be read aren't taken for none" with scenarios {
  with_season(() => {
    write_file("s/rulings.json/inside", "")
    expect run_command(each(every_command)) == failure("s/rulings.json: it's a folder")
  })
}

const strike_cup = "strike s --meet Cup --reason void"
const strike_bo = "strike s --athlete 1 --reason banned"

// Each of these changes a season that has one result and one ruling.
const changes: [Str] = ["update s june", strike_cup, strike_bo, "restore s 1"]

fn save_a_result_and_a_ruling() {
  expect run_command("update s may").exit_code == 0
  expect run_command("strike s --meet Open --reason void").exit_code == 0
}

test "whatever fails, the saved results are the old ones or the new ones" with scenarios {
  with_season(() => {
    expect run_command("update s may").exit_code == 0
    check_all_or_nothing("update s june", reads: ["list s"])
  })
}

test "whatever fails, the rulings are the old ones or the new ones" with scenarios {
  with_season(() => {
    save_a_result_and_a_ruling()
    check_all_or_nothing(each(changes), reads: ["list s", "rulings s"])
  })
}

test "two commands at once act as if one ran after the other" with scenarios {
  commands = ["update s may", "update s june", "list s"]
  with_season(() => check_concurrent(each(commands), each(commands)))
}

test "a ruling and another command at once act as if one ran after the other" with scenarios {
  commands = changes + ["rulings s", "list s"]
  with_season(() => {
    save_a_result_and_a_ruling()
    check_concurrent(each(commands), each(commands))
  })
}

test "the first two rulings at once are both kept" with scenarios {
  with_season(() => check_concurrent(strike_cup, strike_bo))
}
