// A small season that the tests share.
import ./names { Address }
import ./results { Performance }
import ./season { Season }

pub const roster = "address\nann@example.org\nkim@example.org\n"
pub const calendar = "meet,date\nOpen,2027-05-01\nOpen,2027-05-02\nCup,2027-06-12\n"

pub const standards =
  "category,event,standard\nW,100m,11.80\nW,800m,2:08.00\nW,LJ,6.10\nM,100m,10.60\n"

pub const heading = "meet,date,athlete_id,athlete,category,event,mark,wind\n"

pub fn sample_season() -> Season {
  Season {
    roster: season.read_roster(roster),
    calendar: season.read_calendar(calendar),
    standards: season.read_standards(standards),
  }
}

// Makes a performance from a row of a results file.
pub fn performance_of(row: Str, sender: Str = "ann@example.org") -> Performance {
  address = Address.read(sender) else panic("{sender} isn't an address")
  [:readable(_, performance)] = results.read_file("{heading}{row}", address) else {
    panic("{row} isn't a result")
  }

  performance
}
