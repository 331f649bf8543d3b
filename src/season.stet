// What the federation decides: who may send results, which meets are sanctioned, and the standards.
import time
import ./events { Event }
import ./marks { Mark }
import ./meets { Calendar, MeetDay }
import ./names { Address, Name }
import ./sheets

pub data Season { roster: Set<Address>, calendar: Calendar, standards: Map<Contest, Mark> }

// One event for one category, such as the women's long jump.
pub data Contest { category_key: Text, event: Event }

pub fn read_roster(text: Str) -> Set<Address> {
  claim if succeeds and sheets.read_rows(text, ["address"]) returns rows {
    every address: Address {
      result.has(address) == any row in rows { states_address(row, address) }
    }
  }

  var roster = Set<Address>()
  for row in sheets.read_rows(text, ["address"]) { _ = roster.add(row.value<Address>("address")) }
  roster
}

pub fn read_calendar(text: Str) -> Calendar {
  claim if succeeds and sheets.read_rows(text, ["meet", "date"]) returns rows {
    every day: MeetDay {
      result.meets.has(day) == any row in rows { states_day(row, day) }
    }
  }

  claim if succeeds and sheets.read_rows(text, ["meet", "date"]) returns rows {
    means_what_rows_say(result, rows)
  }

  // Rows that can be read are refused exactly when they give one name to two meets on one date.
  claim if sheets.read_rows(text, ["meet", "date"]) returns rows
      and every row in rows { is_readable(row) } {
    fails == any a in rows {
      any b in rows { clash(a, b) }
    }
  }

  rows = sheets.read_rows(text, ["meet", "date"])
  var calendar = Calendar.new()
  for at, row in rows {
    invariant means_what_rows_say(calendar, rows[..at])

    add_row(edit calendar, row)
  }

  calendar
}

fn add_row(edit calendar: Calendar, row: sheets.Row) {
  claim if succeeds {
    every day: MeetDay {
      calendar.meets.get(day)
        == if states_day(row, day) and not (old calendar).meets.has(day) {
          name_in(row, "meet")
        } else {
          (old calendar).meets.get(day)
        }
    }
  }

  claim if succeeds { agrees(calendar, row) }
  claim if fails and is_readable(row) {
    any day, meet in (old calendar).meets {
      states_day(row, day) and name_in(row, "meet")?.key != meet.key
    }
  }

  meet = row.value<Name>("meet")
  date = row.value<time.Date>("date")
  {
    calendar.add(meet, date, meet)
    if other_name(row) is some(name) { calendar.add(name, date, meet) }
  } catch meets.NameTaken(taken) {
    fail row.problem("\"{taken.name}\" stands for both {taken.meet} and {meet} on {date}")
  }
}

fn other_name(row: sheets.Row) -> Name? {
  require row.cells.size == row.headings.size
  claim if succeeds { result == name_in(row, "also") }
  claim if row.cell("also") returns _ { succeeds }

  written = row.cell("also") catch problem {
    // A repeated column is no mistake until there's a name in it.
    for at, heading in row.headings {
      if heading == "also" and Name.read(row.cells[at]) is not none { fail problem }
    }

    return none
  }

  Name.read(written)
}

pub fn read_standards(text: Str) -> Map<Contest, Mark> {
  claim if succeeds and sheets.read_rows(text, ["category", "event", "standard"]) returns rows {
    every contest: Contest {
      every standard: Mark {
        (result.get(contest) == standard)
          == any row in rows { states_standard(row, contest, standard) }
      }
    }
  }

  var standards = Map<Contest, Mark>()
  for row in sheets.read_rows(text, ["category", "event", "standard"]) {
    category = row.value<Name>("category")
    event = row.value<Event>("event")
    contest = Contest { category_key: category.key, event }
    if standards.has(contest) {
      fail row.problem("{category} {event} already has a standard")
    }

    standards[contest] = mark_in(row, "standard", event)
  }

  standards
}

pub fn mark_in(row: sheets.Row, column: Str, event: Event) -> Mark {
  event.read_mark(row.cell(column)) else fail row.bad_cell(column, event.mark_misfit())
}

// The claims use these terms.
spec fn states_address(row: sheets.Row, address: Address) -> Bool {
  row.cell("address") returns written and Address.read(written) == address
}

spec fn name_in(row: sheets.Row, column: Str) -> Name? {
  if row.cell(column) returns written { Name.read(written) } else { none }
}

spec fn date_in(row: sheets.Row) -> time.Date? {
  if row.cell("date") returns written { time.Date.read(written) } else { none }
}

spec fn states_day(row: sheets.Row, day: MeetDay) -> Bool {
  (name_in(row, "meet")?.key == day.name_key or name_in(row, "also")?.key == day.name_key)
    and date_in(row) == day.date
}

// Whether each name that a row gives stands for that row's meet.
spec fn agrees(calendar: Calendar, row: sheets.Row) -> Bool {
  every day: MeetDay {
    if states_day(row, day) {
      calendar.meets.get(day) is some(meet) and name_in(row, "meet")?.key == meet.key
    }
  }
}

spec fn means_what_rows_say(calendar: Calendar, rows: [sheets.Row]) -> Bool {
  (every row in rows { agrees(calendar, row) }) and every day, meet in calendar.meets {
    any row in rows { states_day(row, day) and name_in(row, "meet") == meet }
  }
}

spec fn is_readable(row: sheets.Row) -> Bool {
  name_in(row, "meet") is not none and date_in(row) is not none and row.cell("also") returns _
}

spec fn clash(a: sheets.Row, b: sheets.Row) -> Bool {
  name_in(a, "meet")?.key != name_in(b, "meet")?.key
    and any day: MeetDay { states_day(a, day) and states_day(b, day) }
}

spec fn states_standard(row: sheets.Row, contest: Contest, standard: Mark) -> Bool {
  (row.cell("category") returns category and Name.read(category)?.key == contest.category_key)
    and (row.cell("event") returns event and Event.read(event) == contest.event)
    and (row.cell("standard") returns mark and contest.event.read_mark(mark) == standard)
}
