import ./helpers { result_of, sample_season }

fn at_open(rows: [Str]) -> List<MeetResult> { rows.map(row => result_of("Open,2027-05-01,{row}")) }

fn summary(meet_results: [MeetResult]) -> List<Text> {
  meet_results.map(each => "{each.athlete_id} {each.event} {each.mark}")
}

test "the best is the lowest time and the longest jump that count" {
  meet_results = at_open([
    "1,Bo,W,800m,2:07.00,",
    "1,Bo,W,800m,126.99,",
    "1,Bo,W,800m,2:09.00,",
    "1,Bo,W,LJ,6.00,+0.1",
    "1,Bo,W,LJ,6.05,+2.0",
    "1,Bo,W,LJ,6.50,+2.1",
    "1,Bo,W,LJ,5.90,+0.1",
  ])
  expect summary(best_marks(sample_season(), meet_results)) == ["1 800m 126.99", "1 long jump 6.05"]
}

test "athletes are told apart by id, and not by name" {
  meet_results = at_open(["a1,Bo,W,HJ,1.70,", "A2,Bo,W,HJ,1.60,", "A1,Bo Li,w,HJ,1.75,"])
  expect summary(best_marks(sample_season(), meet_results))
    == ["A1 high jump 1.75", "A2 high jump 1.60"]
}

test "ids of only digits match whatever their leading zeros, and no others do" {
  long = "9".repeat(30)
  athletes: List<List<Text>> = [
    ["0", "000"],
    ["1", "01", " 0001"],
    ["10", "010"],
    ["100"],
    ["101", "0101"],
    [long, "00{long}"],
    ["{long}9"],
    ["A01", "a01"],
    ["A1"],
    ["0A1"],
    ["1A"],
    ["01A"],
    ["+1"],
    ["-0"],
    ["1.0"],
    ["01.0"],
    ["0 1"],
    ["\u{661}"],
    ["0\u{661}"],
    ["N/A", "n/a"],
  ]
  ids = athletes.flat_map(spellings => spellings)
  for first in ids {
    for second in ids {
      is_one = athletes.any(spellings => spellings.has(first) and spellings.has(second))
      meet_results = at_open(["{first},Bo,W,HJ,1.70,", "{second},Bo,W,HJ,1.75,"])
      expect best_marks(sample_season(), meet_results) == meet_results[if is_one { 1 } else { 0 }..]
    }
  }
}

test "of two equal marks the earlier is kept, whichever arrives first" {
  early = result_of("Open,2027-05-01,1,Bo,W,HJ,1.70,")
  late = result_of("Cup,2027-06-12,1,Bo,W,HJ,1.70,")
  expect best_marks(sample_season(), each([early, late], [late, early])) == [early]
}

test "of two equal marks on one day the first to arrive is kept" {
  meet_results = at_open(["1,Bo,W,800m,2:07.00,", "1,Bo,W,800m,127.00,"])
  in_order = each(meet_results, meet_results.reversed())
  expect best_marks(sample_season(), in_order) == [in_order[0]]
}

test "equalling the standard qualifies, and missing it by a hundredth doesn't" {
  meet_results = at_open([
    "1,Bo,W,100m,11.80,0.0",
    "2,Cy,W,100m,11.81,0.0",
    "3,Di,W,LJ,6.10,0.0",
    "4,Em,W,LJ,6.09,0.0",
    "5,Al,M,100m,11.00,0.0",
    "6,Flo,W,HJ,2.10,",
  ])
  expect summary(qualifiers(sample_season(), meet_results)) == ["1 100m 11.80", "3 long jump 6.10"]
}

expect qualifiers(sample_season(), []) == []
