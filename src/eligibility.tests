import ./helpers { result_of, sample_season }

fn verdict(row: Str, sender: Str = "ann@example.org") -> Refusal? {
  refusal(sample_season(), result_of(row, sender))
}

test "+2.0 counts, +2.1 doesn't, and neither does a missing reading" {
  row = "Open,2027-05-01,7,Bo,W,{each("100m,11.50", "200m,23.50", "100mH,13.50", "LJ,6.20", "TJ,13.00")}"
  expect verdict("{row},{each("+2.0", "0.0", "-2.1", "-9.9")}") is none
  expect verdict("{row},{each("+2.1", "10.0")}") == :wind_aided
  expect verdict("{row},") == :no_wind_reading
}

test "the wind doesn't matter in other events" {
  expect verdict("Open,2027-05-01,7,Bo,W,{each("400m,53.10", "HJ,1.80")},{each("", "+5.0")}")
    is none
}

test "a meet is sanctioned by its name and its day together" {
  expect verdict("{each("OPEN,2027-05-02", "Cup,2027-06-12")},7,Bo,W,HJ,1.80,") is none
  meet = each("Open,2026-05-01", "Open,2027-06-12", "Open 2,2027-05-01", "Open,9999-12-31")
  expect verdict("{meet},7,Bo,W,HJ,1.80,") == :unsanctioned_meet
}

test "only a rostered sender's marks count" {
  row = "Open,2027-05-01,7,Bo,W,HJ,1.80,"
  expect verdict(row, "KIM@example.org") is none
  expect verdict(row, each("eve@example.org", "ann@example.org.test")) == :unrostered_sender
}

test "a refusal is explained" {
  expect Refusal.wind_aided.explain(result_of("Open,2027-05-01,7,Bo,W,100m,11.50,2.1"))
    == "Bo, 100m 11.50: the wind was +2.1, which is over +2.0"
}
