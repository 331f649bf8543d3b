import ./helpers { result_of, sample_season }

fn warnings_for(rows: [Str]) -> List<Text> {
  find(sample_season(), Register.new(), rows.map(row => result_of("Open,2027-05-01,{row}")))
}

expect warnings_for(["1,Bo Li,W,LJ,6.00,0", "1,BO LI,w,LJ,6.20,0", "2,Bo Li,W,LJ,6.10,0"]) == []

test "a contest with no standard is named once" {
  expect warnings_for(["1,Bo,Women,LJ,6.50,0", "2,Cy,women,LJ,6.60,0", "2,Cy,W,HJ,1.80,"])
    == ["Women long jump has marks, but no standard", "W high jump has marks, but no standard"]
}

test "an id with two names is named once" {
  expect warnings_for(["1,Bo,W,LJ,6.50,0", "1,Cy,W,LJ,6.60,0", "1,Cy,W,LJ,6.70,0"])
    == ["Bo and Cy share the id 1, so they count as one athlete"]
}

test "each saved mark that no longer counts is named, and causes no other warning" {
  expect warnings_for(["1,Bo,W,LJ,6.50,0", "1,Cy,Women,LJ,6.60,+2.1", "1,Di,W,TJ,13.00,"]) == [
    "a saved mark no longer counts: Cy, long jump 6.60: the wind was +2.1, which is over +2.0",
    "a saved mark no longer counts: Di, triple jump 13.00: there's no wind reading",
  ]
}

test "a time under half its standard looks impossible, and so does a distance over twice it" {
  expect warnings_for(["01,Bo,W,800m,1:03.99,", "2,Cy,W,LJ,12.21,0", "3,Al,M,100m,5.29,0"]) == [
    "Bo (id 01), 800m 1:03.99 at Open on 2027-05-01 looks impossible, since the standard is 2:08.00",
    "Cy (id 2), long jump 12.21 at Open on 2027-05-01 looks impossible, since the standard is 6.10",
    "Al (id 3), 100m 5.29 at Open on 2027-05-01 looks impossible, since the standard is 10.60",
  ]
}

const largest_mark = "92233720368547758.07"

test "just half or twice the standard doesn't look impossible, and nor does a poor mark" {
  result = each("800m,64.00", "LJ,12.20", "LJ,0.01", "800m,{largest_mark}")
  expect warnings_for(["1,Bo,W,{result},0"]) == []
}

test "each impossible mark is named once, even if it isn't the athlete's best" {
  rows = ["1,Bo,W,LJ,{largest_mark},0", "1,Bo,W,LJ,61.00,0", "01,BO,W,LJ,61.00,+0.1"]
  expect warnings_for(rows).count(warning => warning.contains("looks impossible")) == 2
}

test "a mark that doesn't count, or has no standard, doesn't look impossible" {
  warnings = warnings_for(["1,Bo,W,LJ,61.00,+2.1", "1,Bo,W,HJ,170.00,"])
  expect warnings.size == 2 and not warnings.any(warning => warning.contains("looks impossible"))
}

test "an impossible mark that's sent under two names is named once, under its meet's own" {
  calendar = season.read_calendar("meet,date,also\nOpen,2027-05-01,RO\n")
  saved = ["RO", "Open"].map(meet => result_of("{meet},2027-05-01,1,Bo,W,LJ,61.00,0"))
  expect find(Season { ..sample_season(), calendar }, Register.new(), saved) == [
    "Bo (id 1), long jump 61.00 at Open on 2027-05-01 looks impossible, since the standard is 6.10",
  ]
}

test "a ruling's meet only has to be on the calendar for one of the ruling's dates" {
  calendar = season.read_calendar("meet,date,also\nOpen,2027-05-01,RO\nOpen,2027-05-02,\n")
  register = helpers.register_of([
    "--meet OPEN --from 2027-05-02",
    "--meet ro --from 2027-05-01 --to 2027-05-01",
    "--meet ro --from 2027-05-02",
    "--meet Open --to 2027-04-30",
    "--athlete 1 --from 2028-01-01",
  ])
  expect find(Season { ..sample_season(), calendar }, register, []) == [
    "ruling 3 names ro, which isn't on the calendar",
    "ruling 4 names Open, which isn't on the calendar",
  ]
}
