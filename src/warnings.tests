import ./helpers { performance_of, sample_season }

fn warnings_for(rows: [Str]) -> List<Text> {
  find(sample_season(), rows.map(row => performance_of("Open,2027-05-01,{row}")))
}

expect warnings_for(["1,Bo Li,W,LJ,6.00,0", "1,BO LI,w,LJ,6.20,0", "2,Bo Li,W,LJ,6.10,0"]) == []

test "a contest with no standard is named once" {
  expect warnings_for(["1,Bo,Women,LJ,6.50,0", "2,Cy,women,LJ,6.60,0", "2,Cy,W,HJ,1.80,"])
    == ["Women long jump has marks, but no standard", "W high jump has marks, but no standard"]
}

test "an id with two names is named once" {
  expect warnings_for(["1,Bo,W,LJ,6.50,0", "1,Cy,W,LJ,6.60,0", "1,Cy,W,LJ,6.70,0"])
    == ["Bo and Cy share the id 1, so they count as one athlete"]
}
