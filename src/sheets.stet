// Reads CSV files that people keep in spreadsheets, whose columns are found by their headings.
import csv
import system
import unicode
import ./headings { begins_second_table, heading_of, spells }

pub data Problem { line: Size, message: Text }

pub Problem is Shown {
  fn text(self) -> Text { "line {@line}: {@message}" }
}

pub type Row {
  pub readonly line: Size,
  pub readonly headings: Frozen<List<Text>>,
  pub readonly cells: List<Text>,
  has_line_break: Bool,
  // Where a table with other headings begins, if that's in this row or above it.
  pub readonly second_table_line: Size?,
}
  claim @has_line_break == @cells.any(cell => cell.has('\n') or cell.has('\r'))

// Returns each row below the headings that isn't blank. It fails if the file isn't CSV or lacks a
// required column. A misshapen row only fails when it's read, so a caller can go on to the next.
// If there are `telltales`, a later row that has them all as cells is taken for headings too.
pub fn read_rows(text: Str, required: [Str], telltales: [Str] = []) -> List<Row> {
  spec records = records_of(text, separator_of(text, required))
  claim if succeeds { records.size == result.size + 1 }
  claim if succeeds {
    every at, row in result { has_cells(row.cells, records[at + 1]) }
  }

  claim if succeeds {
    knows_its_table(result, separator_of(text, required), telltales)
  }

  claim if fails {
    not is_csv(text, separator_of(text, required)) or records.size == 0 or read_headings failed _
  }

  separator = separator_of(text, required)
  var reader = csv.reader(text, separator)
  if not advance(edit reader) { fail Problem { line: 1, message: "the file is empty" } }

  headings = Frozen.of(read_headings(reader.row, separator, reader.line, required))
  var rows = List<Row>(), second_table_line: Size? = none
  while advance(edit reader) {
    invariant not reader.is_exact() and (is_sound(reader) or not is_csv(text, separator))
    invariant rows.size + 1 <= records.size and unread(reader) == records[rows.size + 1..]

    // The rows so far are the file's first ones, after its headings.
    invariant every at, row in rows { has_cells(row.cells, records[at + 1]) }
    invariant (second_table_line is not none) == any row in rows {
      begins_second_table(row.cells, row.headings, separator, telltales)
    }

    if second_table_line is none
        and begins_second_table(reader.row, headings, separator, telltales) {
      second_table_line = reader.line
    }

    has_line_break = reader.row.any(cell => cell.has('\n') or cell.has('\r'))
    rows.push(Row {
      line: reader.line,
      headings,
      cells: reader.row,
      has_line_break,
      second_table_line,
    })
  }

  rows
}

// The library guesses from the rows, where a title can mislead it, so the headings have the last
// word.
fn separator_of(text: Str, required: [Str]) -> csv.Separator {
  guess = csv.guess_separator(text)
  choices: [csv.Separator; 5] = [guess, ',', ';', '\t', '|']
  choices.first_where(separator => finds_columns(text, separator, required)) else guess
}

// Whether the first row has every required column, if it's split at this separator.
fn finds_columns(text: Str, separator: csv.Separator, required: [Str]) -> Bool {
  var reader = csv.reader(text, separator)
  has_row = advance(edit reader) catch _ { false }
  has_row and required.all(column => reader.row.any(cell => spells(cell, column)))
}

fn read_headings(cells: [Text], separator: u8, line: Size, required: [Str]) -> List<Text> {
  claim if succeeds { result == cells.map(cell => heading_of(cell)) }

  // Apart from a stray quote, only the columns that are needed can get a file refused.
  claim if not cells.any(cell => cell.has('\n')) {
    succeeds == every column in required { cells.count(cell => heading_of(cell) == column) == 1 }
  }

  if cells.any(cell => cell.has('\n') and cell.bytes.has(separator)) {
    fail Problem { line, message: "a quote in the headings runs on into the rows below" }
  }

  headings = cells.map(cell => heading_of(cell))
  for column in required {
    count = headings.count(heading => heading == column)
    if count == 0 { fail Problem { line, message: "there's no {column} column" } }
    if count > 1 {
      fail Problem { line, message: "there are two {column} columns" }
    }
  }

  headings
}

// Moves to the next row that isn't blank, and returns false if there's none.
fn advance(edit reader: csv.Reader) -> Bool {
  proved require not reader.is_exact()
  claim not reader.is_exact()
  claim if is_sound(old reader) { succeeds and is_sound(reader) }
  claim if succeeds { result == (unread(old reader).size > 0) }
  claim if succeeds and result {
    has_cells(reader.row, unread(old reader)[0]) and unread(reader) == unread(old reader)[1..]
  }

  loop {
    invariant not reader.is_exact() and unread(reader) == unread(old reader)
    invariant if is_sound(old reader) { is_sound(reader) }

    has_row = reader.next() catch e { fail Problem { line: e.line, message: "{e.kind.message()}" } }
    if not has_row { return false }
    if not reader.row.all(cell => cell.is_blank()) { return true }
  }
}

// The claims use these terms, which rest on the csv library's definition of RFC 4180.
pub spec fn is_csv(text: Str, separator: u8) -> Bool {
  csv.is_table(csv.without_bom(text, true), separator, system.no_limit)
}

// The cells of each row that isn't blank, starting with the headings.
pub spec fn records_of(text: Str, separator: u8) -> List<List<List<u8>>> {
  filled_records(csv.without_bom(text, true), separator)
}

spec fn filled_records(text: [u8], separator: u8) -> List<List<List<u8>>> {
  csv.table_of(text, separator).filter(record => is_filled(record))
}

spec fn is_filled(record: [List<u8>]) -> Bool {
  any cell in record {
    any code in utf8_chars(cell) { not is_blank_char(code) }
  }
}

spec fn unread(reader: csv.Reader) -> List<List<List<u8>>> {
  filled_records(reader.remaining(), reader.separator_byte())
}

// Whether the rest of the reader's text is CSV, and nothing else could make it fail.
spec fn is_sound(reader: csv.Reader) -> Bool {
  csv.is_table(reader.remaining(), reader.separator_byte(), system.no_limit)
    and not reader.has_failed()
    and reader.names.size == 0
    and reader.max_cells == system.no_limit
}

pub spec fn has_cells(cells: [Text], record: [List<u8>]) -> Bool {
  cells.size == record.size and every at, cell in cells { cell.bytes == record[at] }
}

// Whether just the rows from the first other headings down are known to be in a second table.
spec fn knows_its_table(rows: [Row], separator: csv.Separator, telltales: [Str]) -> Bool {
  every at, row in rows {
    (row.second_table_line is not none) == any above in rows[..at + 1] {
      begins_second_table(above.cells, above.headings, separator, telltales)
    }
  }
}

pub spec fn is_one_line(row: Row) -> Bool {
  every cell in row.cells { not cell.has('\n') and not cell.has('\r') }
}

// Returns a cell without the spaces around it, or "" if the file has no such column.
pub fn Row.cell(self, column: Str) -> Str {
  claim succeeds
    == (@cells.size == @headings.size
      and is_one_line(self)
      and @second_table_line is none
      and @headings.count(heading => heading == column) <= 1)
  claim if succeeds and not @headings.has(column) { result == "" }
  claim if succeeds and @headings.has(column) {
    any at, heading in @headings { heading == column and result == unicode.trim(@cells[at]) }
  }

  @check_shape()
  if @headings.count(heading => heading == column) > 1 {
    fail @problem("there are two {column} columns")
  }

  index = @headings.find_where(heading => heading == column) else return ""
  unicode.trim(@cells[index])
}

// Fails unless each cell can be trusted to belong under its heading.
pub fn Row.check_shape(self) {
  // Two stray quotes, such as ditto marks, make one cell of all that's between them. What's left is
  // valid CSV, with one athlete's id beside another's mark, and can't be told from a real note.
  if @has_line_break {
    last_line = @line + @cells.join("").count("\n")
    fail @problem(
      "a quote runs on into the rows below, which are left out too, down to line {last_line}"
    )
  }

  if @second_table_line is some(line) {
    fail @problem(
      if line == @line {
        "these headings differ from the first ones, so no row below them counts"
      } else {
        "the row is below the different headings on line {line}"
      }
    )
  }

  // After a stray or a missing comma, a cell would be taken for its neighbour.
  if @cells.size != @headings.size {
    fail @problem("the row has {@cells.size.with_noun("cell", "cells")}, not {@headings.size}")
  }
}

pub fn Row.value<T: FromText>(self, column: Str) -> T {
  T.read(@cell(column)) else fail @bad_cell(column, T.misfit)
}

pub fn Row.bad_cell(self, column: Str, rule: Str) -> Problem {
  @problem("{column} \"{@cell(column)}\" {rule}")
}

pub fn Row.problem(self, message: Str) -> Problem { Problem { line: @line, message } }
