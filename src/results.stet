// One athlete's result at a meet, and the files in which directors send them.
import time
import unicode
import ./events { Event }
import ./marks { Mark }
import ./meets { Calendar, MeetDay }
import ./names { Address, AthleteId, Name }
import ./season { Contest }
import ./sheets
import ./winds { Wind }

// Its variables are called `meet_result`, since `result` in a claim is what a function returns.
pub data MeetResult {
  sender: Address,
  meet: Name,
  date: time.Date,
  athlete_id: AthleteId,  // Two athletes can share a name, so this is what tells them apart.
  athlete: Name,
  category: Name,
  event: Event,
  mark: Mark,
  wind: Wind?,
}

pub fn MeetResult.meet_day(self) -> MeetDay { MeetDay { name_key: @meet.key, date: @date } }

pub fn MeetResult.contest(self) -> Contest {
  Contest { category_key: @category.key, event: @event }
}

// One race, jump or throw, which several rows may report with other names, categories or winds.
pub data Attempt { athlete_key: Text, event: Event, day: MeetDay, hundredths: marks.Hundredths }

pub fn MeetResult.attempt(self) -> Attempt {
  Attempt {
    athlete_key: @athlete_id.key,
    event: @event,
    day: @meet_day(),
    hundredths: @mark.hundredths,
  }
}

// Rows that give its meet different names are then about the same attempt.
pub fn Attempt.under_own_name(take self, calendar: Calendar) -> Attempt {
  Attempt { ..self, day: calendar.own_day(@day) }
}

pub fn MeetResult.wind_text(self) -> Text {
  if @wind is some(wind) { winds.text(wind) } else { "" }
}

pub fn MeetResult.brief(self) -> Text { "{@athlete}, {@event} {@mark}" }

pub type Line =
  | readable(line: Size, MeetResult)
  // Its status or place stops the mark. It may still say which attempt it's about.
  | stopped(sheets.Problem, Attempt?)
  | unreadable(sheets.Problem)

// A meet with no wind-affected events has no use for a wind column, so that one is optional.
const required_columns: [Str] = [
  "meet", "date", "athlete_id", "athlete", "category", "event", "mark",
]

// No result has both of these as cells, so a row that does is a table's headings.
const telltales: [Str] = ["event", "mark"]

// Splits a director's file into its rows, each of which knows whether it's in a second table.
pub fn read_rows(text: Str) -> List<sheets.Row> {
  // Other claims go by this function, so it mustn't lose a row that `sheets` is proved to find.
  claim if sheets.read_rows(text, required_columns, telltales) returns rows {
    succeeds and result == rows
  } else {
    fails
  }

  sheets.read_rows(text, required_columns, telltales)
}

// Returns an item for each row. It only fails if the file as a whole can't be read.
pub fn read_file(text: Str, sender: Address) -> List<Line> {
  claim succeeds == (read_rows(text) returns _)
  claim if succeeds and read_rows(text) returns rows {
    result.size == rows.size and every at, row in rows { is_line_for(row, sender, result[at]) }
  }

  read_rows(text).map(row => read_line(row, sender))
}

fn read_line(row: sheets.Row, sender: Address) -> Line {
  claim is_line_for(row, sender, result)

  row.check_shape() catch problem { return :unreadable(problem) }
  if status_problem(row) is some(problem) { return :stopped(problem, read_attempt(row)) }
  Line.readable(row.line, read_row(row, sender)) catch problem { :unreadable(problem) }
}

fn read_row(row: sheets.Row, sender: Address) -> MeetResult {
  proved require not is_stopped(row)
  claim if succeeds { states(row, sender, result) }
  claim every stated: MeetResult {
    if states(row, sender, stated) { succeeds and result == stated }
  }

  claim if fails problem { problem.line == row.line }

  event = row.value<Event>("event")
  MeetResult {
    sender,
    meet: row.value<Name>("meet"),
    date: row.value<time.Date>("date"),
    athlete_id: row.value<AthleteId>("athlete_id"),
    athlete: row.value<Name>("athlete"),
    category: row.value<Name>("category"),
    event,
    mark: season.mark_in(row, "mark", event),
    wind: if event.is_wind_affected() { read_wind(row) } else { none },
  }
}

// A row that's stopped has its report already, and often has no mark, so a bad cell isn't an error.
fn read_attempt(row: sheets.Row) -> Attempt? {
  {
    event = row.value<Event>("event")
    Attempt {
      athlete_key: row.value<AthleteId>("athlete_id").key,
      event,
      day: MeetDay { name_key: row.value<Name>("meet").key, date: row.value<time.Date>("date") },
      hundredths: season.mark_in(row, "mark", event).hundredths,
    }
  } catch sheets.Problem(_) {
    return none
  }
}

// Says if the athlete was disqualified, didn't finish or didn't start. Either column may be
// repeated.
fn status_problem(row: sheets.Row) -> sheets.Problem? {
  require row.cells.size == row.headings.size
  claim (result is not none) == is_stopped(row)
  claim if result is some(problem) { problem.line == row.line }

  for at, heading in row.headings {
    if heading != "status" and heading != "place" { continue }
    cell = unicode.trim(row.cells[at])
    if stops_mark(cell) {
      return row.problem("{heading} \"{cell}\" stops the mark from counting")
    }
  }

  none
}

fn stops_mark(status: [u8]) -> Bool {
  claim result == has_stop_code(status)

  ["DQ", "DSQ", "DNF", "DNS"].any(code => status.first_items(code.size).equals_no_case_ascii(code))
}

fn read_wind(row: sheets.Row) -> Wind? {
  claim if succeeds {
    row.cell("wind") returns written and winds.is_read_as(written, result)
  }

  claim every stated: Wind? {
    if row.cell("wind") returns written and winds.is_read_as(written, stated) {
      succeeds and result == stated
    }
  }

  written = row.cell("wind")
  if winds.is_missing(written) { return none }
  wind =
    winds.read(written) else fail row.bad_cell("wind", "must be a reading, such as +1.2 or -0.4")
  wind
}

// Whether this row, from this sender, gives this result. Each part is from its own column.
pub spec fn states(row: sheets.Row, sender: Address, meet_result: MeetResult) -> Bool {
  meet_result.sender == sender
    and sheets.is_one_line(row)
    and row.second_table_line is none
    and not is_stopped(row)
    and (row.cell("meet") returns meet and Name.read(meet) == meet_result.meet)
    and (row.cell("date") returns date and time.Date.read(date) == meet_result.date)
    and (row.cell("athlete_id") returns id and AthleteId.read(id) == meet_result.athlete_id)
    and (row.cell("athlete") returns athlete and Name.read(athlete) == meet_result.athlete)
    and (row.cell("category") returns category and Name.read(category) == meet_result.category)
    and (row.cell("event") returns event and Event.read(event) == meet_result.event)
    and (row.cell("mark") returns mark and meet_result.event.read_mark(mark) == meet_result.mark)
    and if events.needs_reading(meet_result.event) {
      row.cell("wind") returns wind and winds.is_read_as(wind, meet_result.wind)
    } else {
      meet_result.wind is none
    }
}

// Whether any status or place cell begins with DQ, DSQ, DNF or DNS.
pub spec fn is_stopped(row: sheets.Row) -> Bool {
  any at, cell in row.cells {
    at < row.headings.size
      and (row.headings[at] == "status" or row.headings[at] == "place")
      and has_stop_code(unicode.trim(cell))
  }
}

spec fn has_stop_code(cell: [u8]) -> Bool {
  lower = cell.lower_ascii()
  lower.starts_with("dq")
    or lower.starts_with("dsq")
    or lower.starts_with("dnf")
    or lower.starts_with("dns")
}

// A row is readable exactly when it states a result, and either way it keeps its line number.
pub spec fn is_line_for(row: sheets.Row, sender: Address, line: Line) -> Bool {
  match line {
    :readable(number, meet_result) => number == row.line
      and states(row, sender, meet_result)
      and every stated: MeetResult {
        if states(row, sender, stated) { stated == meet_result }
      }
    :stopped(problem, _) | :unreadable(problem) => problem.line == row.line
      and every stated: MeetResult { not states(row, sender, stated) }
  }
}
