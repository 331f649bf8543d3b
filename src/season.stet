// What the federation decides: who may send results, which meets are sanctioned, and the standards.
import time
import unicode
import ./events { Event }
import ./marks { Mark }
import ./meets { Calendar, MeetDay }
import ./names { Address, Name }
import ./sheets

pub data Season { roster: Set<Address>, calendar: Calendar, standards: Map<Contest, Mark> }

// One event for one category, such as the women's long jump.
pub data Contest { category_key: Text, event: Event }

pub fn read_roster(text: Str) -> Set<Address> {
  claim if succeeds and sheets.read_rows(text, ["address"]) returns rows {
    every address: Address {
      result.has(address) == any row in rows { states_address(row, address) }
    }
  }

  var roster = Set<Address>()
  for row in sheets.read_rows(text, ["address"]) { _ = roster.add(row.value<Address>("address")) }
  roster
}

pub fn read_calendar(text: Str) -> Calendar {
  claim if succeeds and sheets.read_rows(text, ["meet", "date"]) returns rows {
    every day: MeetDay {
      result.meets.has(day) == any row in rows { states_day(row, day) }
    }
  }

  var calendar = Calendar.new()
  for row in sheets.read_rows(text, ["meet", "date"]) {
    meet = row.value<Name>("meet")
    add_name(edit calendar, row, meet, meet)
    if other_name(row) is some(name) { add_name(edit calendar, row, name, meet) }
  }

  calendar
}

fn add_name(edit calendar: Calendar, row: sheets.Row, name: Name, meet: Name) {
  date = row.value<time.Date>("date")
  calendar.add(MeetDay { name_key: name.key, date }, meet) catch taken {
    fail row.problem("\"{name}\" stands for both {taken.meet} and {meet} on {date}")
  }
}

// `Row.cell` refuses a repeated column, which is no mistake until there's a name in it.
fn other_name(row: sheets.Row) -> Name? {
  require row.cells.size == row.headings.size

  for at, heading in row.headings {
    if heading == "also" and Name.read(unicode.trim(row.cells[at])) is not none {
      return Name.read(row.cell("also"))
    }
  }

  none
}

pub fn read_standards(text: Str) -> Map<Contest, Mark> {
  claim if succeeds and sheets.read_rows(text, ["category", "event", "standard"]) returns rows {
    every contest: Contest {
      every standard: Mark {
        (result.get(contest) == standard)
          == any row in rows { states_standard(row, contest, standard) }
      }
    }
  }

  var standards = Map<Contest, Mark>()
  for row in sheets.read_rows(text, ["category", "event", "standard"]) {
    category = row.value<Name>("category")
    event = row.value<Event>("event")
    contest = Contest { category_key: category.key, event }
    if standards.has(contest) {
      fail row.problem("{category} {event} already has a standard")
    }

    standards[contest] = mark_in(row, "standard", event)
  }

  standards
}

pub fn mark_in(row: sheets.Row, column: Str, event: Event) -> Mark {
  event.read_mark(row.cell(column)) else fail row.bad_cell(column, event.mark_misfit())
}

// The claims use these terms.
spec fn states_address(row: sheets.Row, address: Address) -> Bool {
  row.cell("address") returns written and Address.read(written) == address
}

spec fn states_day(row: sheets.Row, day: MeetDay) -> Bool {
  ((row.cell("meet") returns meet and Name.read(meet)?.key == day.name_key)
      or (row.cell("also") returns also and Name.read(also)?.key == day.name_key))
    and (row.cell("date") returns date and time.Date.read(date) == day.date)
}

spec fn states_standard(row: sheets.Row, contest: Contest, standard: Mark) -> Bool {
  (row.cell("category") returns category and Name.read(category)?.key == contest.category_key)
    and (row.cell("event") returns event and Event.read(event) == contest.event)
    and (row.cell("standard") returns mark and contest.event.read_mark(mark) == standard)
}
