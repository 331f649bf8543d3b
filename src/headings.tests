import ./helpers { csv_headings, good_row, stray_quote_to }
import ./intake { intake_of_file }

test heading_of {
  "mark"                => "mark"
  " Athlete \u{a0}ID\n" => "athlete_id"
  "\u{feff}Wind"        => "\u{feff}wind"
}

test "a cell spells its own heading, and no other" (cell: Text, other: Text) {
  expect spells(cell, heading_of(cell))
  expect spells(cell, heading_of(other)) == (heading_of(cell) == heading_of(other))
}

test "a byte-order mark doesn't make headings different, unless there's a space beside it" {
  (first, later, is_different) = each(
    ("note", "\u{feff} Note", false),
    ("\u{feff}note", "note", false),
    ("\u{feff}note", "\u{feff}note", false),
    (" \u{feff}note", "note", false),
    ("\u{feff} note", "\u{feff} note", true),
    (" \u{feff}note", " \u{feff}note", true),
  )
  text = "{csv_headings.trim()},{first}\n{csv_headings.trim()},{later}\n{good_row.trim()},\n"
  expect intake_of_file(text).eligible.is_empty() == is_different
}

// Any of these cells can be taken for another, and only the first three are legal as a wind.
type Figure = Int where 0 <= it <= 3
data Entry { wind: Figure, place: Figure, is_disqualified: Bool }

fn Entry.cell(self, column: Str) -> Text {
  match column {
    "meet" => "Open"
    "date" => "2027-05-01"
    "athlete_id" => "1"
    "athlete" => "Mark"
    "category" => "W"
    "event" => "100m"
    "mark" => "11.50"
    "wind" => "{@wind}"
    "place" => "{@place}"
    else => if @is_disqualified { "DQ" } else { "" }
  }
}

table Layout | columns: Str {
  plain      | "meet date athlete_id athlete category event mark wind place"
  swapped    | "meet date athlete_id athlete category event mark place wind"
  status     | "meet date athlete_id athlete category event mark wind status"
  longer     | "meet date athlete_id athlete category event mark wind place status"
  by_event   | "event date athlete_id athlete category meet mark wind place"
  by_mark    | "mark date athlete_id athlete category event meet wind place"
  short      | "event mark"
}

type Spelling = plain | capitals | spaces | quotes | byte_order_mark
type Entries = List<Entry> where it.size <= 3
data Export { layout: Layout, spelling: Spelling, entries: Entries }
type Exports = List<Export> where it.size <= 4

fn Export.text(self, separator: Str) -> Text {
  columns = @layout.columns.words().list()
  headings = columns.map(column => match @spelling {
    :plain | :byte_order_mark => copy column
    :capitals => column.upper_ascii()
    :spaces => " {column.replace("_", "  ")}\u{a0}"
    :quotes => "\"{column}\""
  })

  var text: Text = if @spelling is :byte_order_mark { "\u{feff}" } else { "" }
  text.add("{headings.join(separator)}\n")
  for entry in @entries {
    text.add("{columns.map(name => entry.cell(name)).join(separator)}\n")
  }

  text
}

test "joined tables count just as they would alone, down to the first with other headings" (
  first: Export,
  later: Exports,
) {
  separator = each(",", ";")
  exports = [first] + later
  alike = exports[..exports.find_where(export => export.layout != first.layout) else exports.size]
  text = exports.map(export => export.text(separator)).join("")
  intake = intake_of_file(text)
  expect intake.eligible
    == alike.flat_map(export => intake_of_file(export.text(separator)).eligible)

  // Unless the whole file is refused, each line below the first gives a result or a report.
  if first.layout is not :short {
    expect intake.eligible.size + intake.set_aside.size == max(text.count("\n") - 1, 1)
  }
}

test "stray quotes can't hide a second table's headings" {
  (columns, counted) = each(("wind,place", 1), ("place,wind", 0))
  results = """
    meet,date,athlete_id,athlete,category,event,mark,wind,place
    Open,2027-05-01,2,Cy,",100m,11.90,+1.0,2
    meet,date,athlete_id,athlete,category,event,mark,{columns}
    Open,2027-05-01,3,Di,",100m,11.60,2,2
    Open,2027-05-01,4,Em,W,100m,11.50,1,3
    """
  intake = intake_of_file(results)
  expect intake.eligible.size == counted and intake.set_aside.size == 2 - counted
  expect intake.set_aside[0].ends_with("line 2: {stray_quote_to(4)}")
}

test "a row with only one of event and mark as a cell isn't taken for headings" {
  title = each("Event,100m", "Event mark", "\"event,mark\"", "events,mark")
  expect intake_of_file("{csv_headings}{title}\n{good_row}").eligible.size == 1
}
