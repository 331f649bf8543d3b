import ./helpers { csv_headings }

fn sender() -> Address {
  Address.read("ann@example.org") else panic("that's an address")
}

// Reads a row that ends with these cells, and returns its mark and wind, or what's wrong with it.
fn reading_of(event_mark_wind: Str) -> Text {
  lines = read_file("{csv_headings}Open,2027-05-01,7,Bo Li,W,{event_mark_wind}\n", sender())
  match lines[0] {
    :readable(_, meet_result) => "{meet_result.mark} ({meet_result.wind_text()})"
    :stopped(problem, _) | :unreadable(problem) => problem.message
  }
}

test "a row becomes a result" {
  lines = read_file("{csv_headings}\nOpen,2027-05-01,A7,\"Li, Bo\",W,800m,2:05.10,\n", sender())
  expect lines is [:readable(3, found)]
    and "{found.sender}|{found.meet}|{found.date}|{found.athlete_id}|{found.athlete}|{found.category}"
      == "ann@example.org|Open|2027-05-01|A7|Li, Bo|W"
    and found.event == :track(:flat, 800)
    and found.mark.hundredths == 12_510
}

test "a wind reading is read exactly" {
  expect reading_of("100m,11.50,{each("+2.0", "2.0", "2", "+2.00")}") == "11.50 (+2.0)"
  expect reading_of("100m,11.50,+2.1") == "11.50 (+2.1)"
  expect reading_of("100m,11.50,-0.4") == "11.50 (-0.4)"
  expect reading_of("100m,11.50,{each("0.0", "-0.0")}") == "11.50 (0.0)"
}

test "a missing reading isn't taken for calm" {
  expect reading_of("100m,11.50,{each("", " ", "NWI", "nwi")}") == "11.50 ()"
}

test "a reading is never rounded or cut short" {
  wind = each("+2.04", "2,1", "+", "-", ".", "2.0w", "--3.0", "20e-1", "99999999999999999999")
  expect reading_of("100m,11.50,\"{wind}\"")
    == "wind \"{wind}\" must be a reading, such as +1.2 or -0.4"
}

expect reading_of("800m,2:05.10,n/a") == "2:05.10 ()"
expect reading_of("800m,DNF,") == "mark \"DNF\" must be a time, such as 10.21 or 1:52.34"

test "the wind column may be left out, but no other" {
  text = "meet,date,athlete_id,athlete,category,event,mark\nOpen,2027-05-01,7,Bo,W,LJ,6.20\n"
  expect read_file(text, sender()) is [:readable(2, MeetResult { wind: none, .. })]
  column = each("meet", "date", "athlete_id", "athlete", "category", "event", "mark")
  renamed = csv_headings.trim().split(',').map(name => if name == column { "other" } else { name })
  expect read_file(renamed.join(","), sender()) fails problem
    and problem == sheets.Problem { line: 1, message: "there's no {column} column" }
}

test "a repeated column that isn't read costs nothing" {
  text = "{csv_headings.trim()},Points,points\nOpen,2027-05-01,7,Bo,W,LJ,6.20,+1.0,8,10\n"
  expect read_file(text, sender()) is [:readable(2, _)]
}

test "neither of two wind columns is picked" {
  rows = "Open,2027-05-01,7,Bo,W,LJ,6.20,+1.0,+2.1\nOpen,2027-05-01,7,Bo,W,HJ,1.70,,\n"
  expect read_file("{csv_headings.trim()},Wind\n{rows}", sender())
      is [:unreadable(problem), :readable(3, _)]
    and problem.message == "there are two wind columns"
}

test "a title below the headings doesn't cost a file with bars, and commas in its names" {
  rows = "Long jump\n" + "Open|2027-05-01|7|Li, Bo|W|LJ|6.20|+1.0\n".repeat(2)
  expect read_file(csv_headings.replace(",", "|") + rows, sender())
    is [:unreadable(_), :readable(3, _), :readable(4, _)]
}

// Reads a good row with three more columns, which are blank but for one cell.
fn line_with(more_headings: [Str], column: Size, cell: Str) -> Line {
  cells = List.filled_by(3, at => if at == column { cell } else { "" })
  text = "{more_headings[0]},{csv_headings.trim()},{more_headings[1..].join(",")}\n"
    + "{cells[0]},Open,2027-05-01,7,Bo,W,LJ,6.20,+1.0,{cells[1..].join(",")}\n"
  read_file(text, sender())[0]
}

test "each code stops a mark from any status or place column, and from no other" {
  headings = [each("Status", " PLACE ", "club"), each("status", "place"), each("place", "placed")]
  column = each(0..3)
  name = headings[column].trim().lower_ascii()
  for code in ["DQ", "DSQ", "DNF", "DNS", "dq", "Dsq", "dnF", "dns", "DQ TR17.3", "DNF(fell)"] {
    for space in ["", " ", "\u{a0}"] {
      line = line_with(headings, column, "{space}{code}{space}")
      if name == "club" or name == "placed" {
        expect line is :readable(2, _)
      } else {
        expect line is :stopped(problem, some(_))
          and problem.text() == "line 2: {name} \"{code}\" stops the mark from counting"
      }
    }
  }
}

test "anything else in a status or place column changes nothing" {
  headings = ["status", "place", "status"]
  cell = each("Q", "q", "PB", "3", " ", "D", "DN", "DS", "D Q", "not DQ", "Dé", "NM")
  expect line_with(headings, each(0..3), cell) == line_with(["a", "b", "c"], 0, "")
}

test "the report quotes the status, even if the row has no mark" {
  text = "{csv_headings.trim()},status\nOpen,2027-05-01,7,Bo,W,LJ,,,DNS\n"
  expect read_file(text, sender()) is [:stopped(problem, none)]
    and problem.message == "status \"DNS\" stops the mark from counting"
}

const headings_with_notes = "meet,date,athlete_id,athlete,club,category,event,mark,wind,note"
const row_with_notes = "Open,2027-05-01,7,Bo,Harriers,W,100m,11.50,0.0,PB"

// Returns a line's first cells, with a ditto mark in place of one.
fn with_ditto(line: Str, cell_count: Size, column: Size) -> Text {
  var cells = line.split(',').map(cell => copy cell)
  cells.truncate(cell_count)
  cells[column] = "\""
  cells.join(",")
}

test "wherever two ditto marks are, the rows that they join give a report and no result" {
  // Any number of either row's cells may be left off.
  upper_size = each(2..=10)
  lower_size = each(1..=10)
  for upper_column in 0..upper_size {
    for lower_column in 0..lower_size {
      upper = with_ditto(row_with_notes, upper_size, upper_column)
      lower = with_ditto(row_with_notes, lower_size, lower_column)
      text = "{headings_with_notes}\n{upper}\n{lower}\n{row_with_notes}\n"
      expect read_file(text, sender()) is [:unreadable(problem), :readable(4, _)]
        and problem.text().starts_with("line 2: a quote runs on into the rows below")
    }
  }
}

test "wherever a stray quote in the headings ends, it's reported" {
  upper = with_ditto(headings_with_notes, 10, each(0..10))

  // One that ends in the first column can't be told from a heading that ends with a line break.
  lower = with_ditto(row_with_notes, 10, each(1..10))
  expect read_file("{upper}\n{lower}\n{row_with_notes}\n", sender()) fails problem
    and problem.message == "a quote in the headings runs on into the rows below"
}

test "a real line break costs nothing in a heading, and its row in a note" {
  note = each("\"PB\nand a record\"", "\"Lane 4, heat 2\nPB, and a record\"")
  text = "{headings_with_notes.replace("note", "\"note\n(if any)\"")}\n{row_with_notes}\n"
  expect read_file(text, sender()) is [:readable(3, _)]
  expect read_file(text.replace("PB", note), sender()) is [:unreadable(problem)]
    and problem.line == 3
    and problem.message.ends_with("to line 4")
}
