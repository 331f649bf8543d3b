// The saved results and rulings: damaged files, failures at any step, and two commands at once.
import server/scenarios {
  check_all_or_nothing, check_concurrent, read_file, run_command, write_file,
}
import ../main { every_command, failure, june_list, with_season }

test "marks carry over between runs, and older or repeated mail changes nothing" with scenarios {
  with_season(() => {
    expect run_command("update s june").stdout == june_list
    expect run_command("update s may").stdout == june_list
    saved = read_file("s/results.json")
    expect run_command("update s may june").stderr
      .ends_with("2 results counted (0 new), 1 set aside\n")
    expect read_file("s/results.json") == saved
  })
}

test "damaged results are never saved over" with scenarios {
  with_season(() => {
    write_file("s/results.json", "[]")
    for command in ["update s may", "list s"] {
      expect run_command(command) == failure("s/results.json is damaged: must be an object")
    }

    expect read_file("s/results.json") == "[]"
  })
}

test "results that can't be read aren't taken for an empty season" with scenarios {
  with_season(() => {
    write_file("s/results.json/inside", "")
    expect run_command(each("update s may", "list s", "bests s"))
      == failure("s/results.json: it's a folder")
  })
}

test "no ruling is made while the saved results are damaged" with scenarios {
  with_season(() => {
    write_file("s/results.json", "[]")
    expect run_command("strike s --meet Cup --reason void")
      == failure("s/results.json is damaged: must be an object")
    expect read_file("s/rulings.json") is none
  })
}

test "damaged rulings stop every command, and nothing is saved" with scenarios {
  with_season(() => {
    write_file("s/rulings.json", "[]")
    for command in every_command {
      expect run_command(command) == failure("s/rulings.json is damaged: must be an object")
    }

    expect read_file("s/rulings.json") == "[]" and read_file("s/results.json") is none
  })
}

test "rulings that can't be read aren't taken for none" with scenarios {
  with_season(() => {
    write_file("s/rulings.json/inside", "")
    expect run_command(each(every_command)) == failure("s/rulings.json: it's a folder")
  })
}

const strike_cup = "strike s --meet Cup --reason void"
const strike_bo = "strike s --athlete 1 --reason banned"

// Each of these changes a season that has one result and one ruling.
const changes: [Str] = ["update s june", strike_cup, strike_bo, "restore s 1"]

fn save_a_result_and_a_ruling() {
  expect run_command("update s may").exit_code == 0
  expect run_command("strike s --meet Open --reason void").exit_code == 0
}

test "whatever fails, the saved results are the old ones or the new ones" with scenarios {
  with_season(() => {
    expect run_command("update s may").exit_code == 0
    check_all_or_nothing("update s june", reads: ["list s"])
  })
}

test "whatever fails, the rulings are the old ones or the new ones" with scenarios {
  with_season(() => {
    save_a_result_and_a_ruling()
    check_all_or_nothing(each(changes), reads: ["list s", "rulings s"])
  })
}

test "two commands at once act as if one ran after the other" with scenarios {
  commands = ["update s may", "update s june", "list s"]
  with_season(() => check_concurrent(each(commands), each(commands)))
}

test "a ruling and another command at once act as if one ran after the other" with scenarios {
  commands = changes + ["rulings s", "list s"]
  with_season(() => {
    save_a_result_and_a_ruling()
    check_concurrent(each(commands), each(commands))
  })
}

test "the first two rulings at once are both kept" with scenarios {
  with_season(() => check_concurrent(strike_cup, strike_bo))
}
