import ./helpers { result_of, sample_season }

test "qualifiers are listed by category and event, with the best first" {
  rows = [
    "Open,2027-05-01,1,Bo Li,W,LJ,6.12,-0.3",
    "Open,2027-05-01,2,Zoë Hart,W,LJ,6.40,2",
    "Cup,2027-06-12,3,Di Moss,W,800m,2:07.10,",
    "Open,2027-05-02,4,Em Cole,W,800m,2:07.10,",
    "Open,2027-05-02,5,Flo Kerr,W,800m,2:01.55,",
    "Open,2027-05-01,1,Bo Li,W,100m,11.80,0.0",
    "Open,2027-05-01,6,Al\u{1b}[2J,M,100m,10.41,+1.1",
  ]
  expect qualifiers(sample_season(), rows.map(row => result_of(row))) == """
    Category  Event         Mark  Wind  Athlete   ID  Meet  Date
    M         100m         10.41  +1.1  Al\u{fffd}[2J    6   Open  2027-05-01
    W         100m         11.80   0.0  Bo Li     1   Open  2027-05-01
    W         800m       2:01.55        Flo Kerr  5   Open  2027-05-02
    W         800m       2:07.10        Em Cole   4   Open  2027-05-02
    W         800m       2:07.10        Di Moss   3   Cup   2027-06-12
    W         long jump     6.40  +2.0  Zoë Hart  2   Open  2027-05-01
    W         long jump     6.12  -0.3  Bo Li     1   Open  2027-05-01

    """
}

test "events are in the order of a program, and each one's marks stay together" {
  in_order = [
    "100m,11.00",
    "1500m,4:00.00",
    "1609m,4:11.00",
    "1609m,4:13.00",
    "mile,4:10.00",
    "mile,4:12.00",
    "3000m,9:00.00",
    "100mH,13.00",
    "400mH,55.00",
    "2000mSC,6:00.00",
    "3000m walk,13:00.00",
    "HJ,1.80",
    "PV,4.00",
    "LJ,6.00",
    "TJ,13.00",
    "SP,15.00",
    "DT,50.00",
    "HT,60.00",
    "JT,55.00",
  ].map(result => result_of("Open,2027-05-01,1,Bo,W,{result},0.0"))
  expect ranked(in_order.reversed()) == in_order
}

test "ids break a tie as text, without their leading zeros" {
  in_order = ["#7", "000", "0A", "10", "0100", "02", "203", "0205", "9", "A01", "A1"].map(
    id => result_of("Open,2027-05-01,{id},Bo,W,HJ,1.70,")
  )
  expect ranked(in_order.reversed()) == in_order
}

expect qualifiers(sample_season(), []) == "Nobody has qualified yet.\n"

test "the list of best marks says who has qualified" {
  rows = ["1,Bo,W,HJ,1.70,", "2,Cy,W,LJ,6.09,0", "3,Di,W,LJ,6.10,0", "4,Em,W,mile,4:40.00,"]
  expect best_marks(sample_season(), rows.map(row => result_of("Open,2027-05-01,{row}"))) == """
    Category  Event         Mark  Wind  Athlete  ID  Meet  Date        Qualified
    W         mile       4:40.00        Em       4   Open  2027-05-01  no standard
    W         high jump     1.70        Bo       1   Open  2027-05-01  no standard
    W         long jump     6.10   0.0  Di       3   Open  2027-05-01  yes
    W         long jump     6.09   0.0  Cy       2   Open  2027-05-01  no, needs 6.10

    """
}
