test "the roster is a set of addresses" {
  roster = read_roster("name,address\nAnn,Ann@Example.org\nAnn again,ann@example.org\n")
  expect roster.map(address => address.text()) == ["ann@example.org"]
  expect read_roster("address\nAnn\n") fails sheets.Problem { line: 2, .. }
}

test "the calendar has a row for each day of a meet" {
  calendar = read_calendar("meet,date\nSpring Open,2027-05-01\nSpring Open,2027-05-02\n")
  expect calendar.map(day => "{day.name_key} {day.date}")
    == ["spring open 2027-05-01", "spring open 2027-05-02"]
  expect read_calendar("meet,date\nSpring Open,1/5/27\n") fails sheets.Problem { line: 2, .. }
  expect read_calendar("meet,date\n,2027-05-01\n") fails sheets.Problem {
    line: 2,
    message: "meet \"\" can't be blank",
  }
}

test "each category has its own standard" {
  standards = read_standards("category,event,standard\nW,LJ,6.10\nM,LJ,7.40\n")
  expect standards.map((contest, mark) => "{contest.category_key} {contest.event} {mark}")
    == ["w long jump 6.10", "m long jump 7.40"]
}

test "a standard that's repeated or unreadable is refused" {
  expect read_standards(
    "category,event,standard\nW,LJ,6.10\nw,Long Jump,6.20\n"
  ) fails sheets.Problem { line: 3, message: "w long jump already has a standard" }
  expect read_standards("category,event,standard\nW,LJ,6.1\n") fails sheets.Problem {
    line: 2,
    message: "standard \"6.1\" must be in metres, such as 7.81",
  }
}
