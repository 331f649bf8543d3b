// Reads CSV files that people keep in spreadsheets, whose columns are found by their headings.
import csv
import unicode

pub data Problem { line: Size, message: Text }

pub Problem is Shown {
  fn text(self) -> Text { "line {@line}: {@message}" }
}

pub type Row { pub readonly line: Size, headings: [Text], cells: [Text] }

// Visits each row that isn't blank. It fails if the file isn't CSV or lacks a required column. A
// row with too many or too few cells only fails when it's read, so a caller can go on to the next.
pub fn each_row<E>(text: Str, required: [Str], visit: fn(Row) fails E) {
  var reader = csv.reader(text, csv.guess_separator(text))
  if not advance(edit reader) { fail Problem { line: 1, message: "the file is empty" } }

  headings = reader.row.map(heading => unicode.trim(heading).lower_ascii().replace(" ", "_"))
  var seen = Set<Text>()
  for heading in headings {
    if heading != "" and not seen.add(heading) {
      fail Problem { line: reader.line, message: "there are two {heading} columns" }
    }
  }

  for column in required {
    if not seen.has(column) {
      fail Problem { line: reader.line, message: "there's no {column} column" }
    }
  }

  while advance(edit reader) {
    visit(Row { line: reader.line, headings, cells: reader.row })
  }
}

// Moves to the next row that isn't blank, and returns false if there's none.
fn advance(edit reader: csv.Reader) -> Bool {
  loop {
    has_row = reader.next() catch e { fail Problem { line: e.line, message: "{e.kind.message()}" } }
    if not has_row { return false }
    if not reader.row.all(cell => cell.is_blank()) { return true }
  }
}

// Returns a cell without the spaces around it, or "" if the file has no such column.
pub fn Row.cell(self, column: Str) -> Str {
  // After a stray or a missing comma, a cell would be taken for its neighbour.
  if @cells.size != @headings.size {
    fail @problem("the row has {@cells.size.with_noun("cell", "cells")}, not {@headings.size}")
  }

  index = @headings.find_where(heading => heading == column) else return ""
  unicode.trim(@cells[index])
}

pub fn Row.value<T: FromText>(self, column: Str) -> T {
  T.read(@cell(column)) else fail @bad_cell(column, T.misfit)
}

pub fn Row.bad_cell(self, column: Str, rule: Str) -> Problem {
  @problem("{column} \"{@cell(column)}\" {rule}")
}

pub fn Row.problem(self, message: Str) -> Problem { Problem { line: @line, message } }
