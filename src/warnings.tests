import ./helpers { performance_of, sample_season }

fn warnings_for(rows: [Str]) -> List<Text> {
  find(sample_season(), rows.map(row => performance_of("Open,2027-05-01,{row}")))
}

expect warnings_for(["1,Bo Li,W,LJ,6.00,0", "1,BO LI,w,LJ,6.20,0", "2,Bo Li,W,LJ,6.10,0"]) == []

test "a contest with no standard is named once" {
  expect warnings_for(["1,Bo,Women,LJ,6.50,0", "2,Cy,women,LJ,6.60,0", "2,Cy,W,HJ,1.80,"])
    == ["Women long jump has marks, but no standard", "W high jump has marks, but no standard"]
}

test "an id with two names is named once" {
  expect warnings_for(["1,Bo,W,LJ,6.50,0", "1,Cy,W,LJ,6.60,0", "1,Cy,W,LJ,6.70,0"])
    == ["Bo and Cy share the id 1, so they count as one athlete"]
}

test "each saved mark that no longer counts is named, and causes no other warning" {
  expect warnings_for(["1,Bo,W,LJ,6.50,0", "1,Cy,Women,LJ,6.60,+2.1", "1,Di,W,TJ,13.00,"]) == [
    "a saved mark no longer counts: Cy, long jump 6.60: the wind was +2.1, which is over +2.0",
    "a saved mark no longer counts: Di, triple jump 13.00: there's no wind reading",
  ]
}
