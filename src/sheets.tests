import time
import ./helpers { stray_quote_to }

// Returns each row's line and its cells in the columns a and b_c, of which only a is required.
fn rows_of(text: Str) -> List<Text> {
  read_rows(text, ["a"]).map(row => {
    "{row.line}: {row.cell("a")} {row.cell("b_c")}" catch e { "{e}" }
  })
}

test "columns are found by heading, however the spreadsheet saved them" {
  text = each("a,b_c\n1,2\n", "\u{feff} B C ,A,other\r\n2, 1 ,3\r\n", "a;b_c\n1;2", "a\tb_c\n1\t2")
  expect rows_of(text) == ["2: 1 2"]
}

expect rows_of("a,,b_c,\n1,,2,\n") == ["2: 1 2"]
expect rows_of("a\n1\n") == ["2: 1 "]
expect rows_of("a,b_c\n\n,\n\"1,5\",2\n") == ["4: 1,5 2"]

test "a row of the wrong length doesn't stop the rest" {
  expect rows_of("a,b_c\n1,5,2\n1\n3,4\n")
    == ["line 2: the row has 3 cells, not 2", "line 3: the row has 1 cell, not 2", "4: 3 4"]
}

test "ditto marks are noticed, even in a column that isn't read" {
  text = "a,b_c,note\n1,2,\"\n3,4,\"\n5,6,\n".replace(",", each(",", ";"))
  expect rows_of(text) == ["line 2: {stray_quote_to(3)}", "4: 5 6"]
}

test "ditto marks in different columns are reported for the rows that they hide" {
  expect rows_of("a,b_c,note\n1,2,\"\n3,4,\n5,\",\n") == ["line 2: {stray_quote_to(4)}"]
}

test "a stray quote in the headings doesn't hide the first rows" {
  expect rows_of("a,b_c,\"note\n1,2,\n3,4,\"\n5,6,\n") fails Problem {
    line: 1,
    message: "a quote in the headings runs on into the rows below",
  }
}

expect rows_of("a,b_c,note\n1,2,\"two,\nlines\"\n3,4,\"a,b,c\"\n")
  == ["line 2: {stray_quote_to(3)}", "4: 3 4"]

expect rows_of("") fails Problem { line: 1, message: "the file is empty" }
expect rows_of("x,y\n") fails Problem { line: 1, message: "there's no a column" }
expect rows_of("a,A\n") fails Problem { line: 1, message: "there are two a columns" }
expect rows_of("a,b_c\n1,2\n\"3,4\n") fails Problem { line: 3, .. }

test "a cell that doesn't fit its type is named" {
  rows = read_rows("day\n2027-02-30\n", ["day"])
  expect rows[0].value<time.Date>("day") fails Problem {
    line: 2,
    message: "day \"2027-02-30\" must be a date, such as 2026-01-02",
  }
}

test "the rows below the headings never change how they're split" {
  separators = [",", ";", "\t", "|"]
  separator = separators[each(0..4)]
  note = ["Li", "Bo", "Harriers", "W"].join(separators[each(0..4)])
  cell = if note.contains(separator) { "\"{note}\"" } else { note }
  bad_row = each("Title", "1{separator}2{separator}3", note.replace(separator, " "))
  for at in 0..=4 {
    var lines = List.filled(4, "1{separator}{cell}")
    lines.insert(at, bad_row)
    rows = read_rows("a{separator}b_c\n{lines.join("\n")}\n", ["a"])
    expect rows.size == 5 and rows.count(row => row.cells == ["1", note]) == 4
  }
}

expect rows_of("a,b\u{a0}c\n1,2\n") == ["2: 1 2"]

type Cell = Text where it.size <= 4
type Sheet = List<(Cell, Cell)> where it.size <= 4

test "each row is read from one line, or its report gives its first line and its last" (
  sheet: Sheet,
  ends_with_cr_lf: Bool,
) {
  var text = "a,b_c,note\n", expected = List<Text>()
  for (second, note) in sheet {
    first_line = text.count("\n") + 1

    // Half of the characters become line breaks. A quote is one of them, so none needs doubling.
    cells = [second, note].map(cell => {
      cell.char_list().map(c => if Int(c) % 2 == 0 { "\n" } else { "{c}" }).join("")
    })

    row = cells.map(cell => "\"{cell}\"").join(",")
    text.add("1,{row}\n")
    expected.push(
      if row.has('\n') or row.has('\r') {
        "line {first_line}: {stray_quote_to(text.count("\n"))}"
      } else {
        "{first_line}: 1 {unicode.trim(cells[0])}"
      }
    )
  }

  expect rows_of(if ends_with_cr_lf { text.replace("\n", "\r\n") } else { text }) == expected
}

// A lone CR is a line break too, though it isn't counted in a line's number.
expect rows_of("a,b_c\n1,\"2\r3\"\n4,5\n") == ["line 2: {stray_quote_to(2)}", "3: 4 5"]

// A blank row is passed over, even if it has a line break.
expect rows_of("a,b_c\n\"\n\",\n1,2\n") == ["4: 1 2"]
