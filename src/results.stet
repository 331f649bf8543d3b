// One athlete's result at a meet, and the files in which directors send them.
import time
import ./events { Event }
import ./marks { Mark }
import ./names { Address, Name }
import ./season { Contest, MeetDay }
import ./sheets
import ./winds { Wind }

pub data Performance {
  sender: Address,
  meet: Name,
  date: time.Date,
  athlete_id: Name,  // Two athletes can share a name, so this is what tells them apart.
  athlete: Name,
  category: Name,
  event: Event,
  mark: Mark,
  wind: Wind?,
}

pub fn Performance.meet_day(self) -> MeetDay { MeetDay { name_key: @meet.key, date: @date } }

pub fn Performance.contest(self) -> Contest {
  Contest { category_key: @category.key, event: @event }
}

pub fn Performance.wind_text(self) -> Text {
  if @wind is some(wind) { winds.text(wind) } else { "" }
}

pub type Line = readable(line: Size, Performance) | unreadable(sheets.Problem)

// A meet with no wind-affected events has no use for a wind column, so that one is optional.
const required_columns: [Str] = [
  "meet", "date", "athlete_id", "athlete", "category", "event", "mark",
]

// Returns an item for each row. It only fails if the file as a whole can't be read.
pub fn read_file(text: Str, sender: Address) -> List<Line> {
  sheets.read_rows(text, required_columns).map(row => {
    Line.readable(row.line, read_row(row, sender)) catch problem { :unreadable(problem) }
  })
}

fn read_row(row: sheets.Row, sender: Address) -> Performance {
  event = row.value<Event>("event")
  Performance {
    sender,
    meet: row.value<Name>("meet"),
    date: row.value<time.Date>("date"),
    athlete_id: row.value<Name>("athlete_id"),
    athlete: row.value<Name>("athlete"),
    category: row.value<Name>("category"),
    event,
    mark: season.mark_in(row, "mark", event),
    wind: if event.is_wind_affected() { read_wind(row) } else { none },
  }
}

fn read_wind(row: sheets.Row) -> Wind? {
  claim if succeeds {
    row.cell("wind") returns written and winds.is_read_as(written, result)
  }

  claim if row.cell("wind") returns written and winds.is_readable(written) { succeeds }

  written = row.cell("wind")
  if winds.is_missing(written) { return none }
  wind =
    winds.read(written) else fail row.bad_cell("wind", "must be a reading, such as +1.2 or -0.4")
  wind
}
