test "the roster is a set of addresses" {
  roster = read_roster("name,address\nAnn,Ann@Example.org\nAnn again,ann@example.org\n")
  expect roster.map(address => address.text()) == ["ann@example.org"]
  expect read_roster("address\nAnn\n") fails sheets.Problem { line: 2, .. }
}

test "the calendar has a row for each day of a meet" {
  calendar = read_calendar("meet,date\nSpring Open,2027-05-01\nSpring Open,2027-05-02\n")
  expect calendar.meets.map((day, _) => "{day.name_key} {day.date}")
    == ["spring open 2027-05-01", "spring open 2027-05-02"]
  expect read_calendar("meet,date\nSpring Open,1/5/27\n") fails sheets.Problem { line: 2, .. }
  expect read_calendar("meet,date\n,2027-05-01\n") fails sheets.Problem {
    line: 2,
    message: "meet \"\" can't be blank",
  }
}

// Says which meet each name stands for.
fn meanings(rows: [Str], heading: Str = "meet,date,also") -> List<Text> {
  calendar = read_calendar("{heading}\n{rows.join("\n")}\n")
  calendar.meets.map((day, meet) => "{day.name_key} {day.date}: {meet}")
}

test "another name stands for its row's meet, and only on its row's date" {
  rows = ["Open,2027-05-01, Club  MEET", "Open,2027-05-02,", "Cup,2027-06-12,Club Meet"]
  expect meanings(rows) == [
    "open 2027-05-01: Open",
    "club meet 2027-05-01: Open",
    "open 2027-05-02: Open",
    "cup 2027-06-12: Cup",
    "club meet 2027-06-12: Cup",
  ]
}

test "a blank cell gives no other name, and nor does the meet's own" {
  expect meanings(["Open,2027-05-01,{each("", " ", "\u{a0}", "OPEN")}"])
    == ["open 2027-05-01: Open"]
}

test "a name may be repeated for one meet, and keeps the spelling of its first row" {
  expect meanings(["Open,2027-05-01,RO", "OPEN,2027-05-01,ro", "OPEN,2027-05-01,42nd"])
    == ["open 2027-05-01: Open", "ro 2027-05-01: Open", "42nd 2027-05-01: OPEN"]
}

test "one name can't stand for two meets on one date, whichever row comes first" {
  (first, second, message) = each(
    ("Open,2027-05-01,RO", "Cup,2027-05-01,ro", `"ro" stands for both Open and Cup`),
    ("Open,2027-05-01,", "Cup,2027-05-01,OPEN", `"OPEN" stands for both Open and Cup`),
    ("Cup,2027-05-01,OPEN", "Open,2027-05-01,", `"Open" stands for both Cup and Open`),
    ("Open,2027-05-01,Cup", "Cup,2027-05-01,Open", `"Cup" stands for both Open and Cup`),
  )
  problem = sheets.Problem { line: 3, message: "{message} on 2027-05-01" }
  expect meanings([first, second]) fails found and found == problem
  expect meanings([first, second.replace("05-01", "05-02")[..]]).size >= 3
}

test "two also columns are only a mistake if one has a name" {
  heading = "meet,date,also,Also"
  expect meanings(["Open,2027-05-01,, "], heading) == ["open 2027-05-01: Open"]
  expect meanings(
    ["Open,2027-05-01,{each("RO,", ",RO", "RO,42nd")}"],
    heading,
  ) fails sheets.Problem { line: 2, message: "there are two also columns" }
}

test "each category has its own standard" {
  standards = read_standards("category,event,standard\nW,LJ,6.10\nM,LJ,7.40\n")
  expect standards.map((contest, mark) => "{contest.category_key} {contest.event} {mark}")
    == ["w long jump 6.10", "m long jump 7.40"]
}

test "a standard that's repeated or unreadable is refused" {
  expect read_standards(
    "category,event,standard\nW,LJ,6.10\nw,Long Jump,6.20\n"
  ) fails sheets.Problem { line: 3, message: "w long jump already has a standard" }
  expect read_standards("category,event,standard\nW,LJ,6.1\n") fails sheets.Problem {
    line: 2,
    message: "standard \"6.1\" must be in metres, such as 7.81",
  }
}
