// How a sheet's headings may be spelled, and how to tell where a second table begins below them.
import csv
import unicode

// Returns the heading that a cell spells, whatever its case and spacing. So " Athlete ID" gives
// "athlete_id". Every match of a heading goes by this.
pub fn heading_of(cell: Str) -> Text { unicode.words(cell).join("_").lower_ascii() }

// This is asked of every row, so it turns most cells away before `heading_of` makes its copy.
pub fn spells(cell: Str, heading: Str) -> Bool {
  trimmed = unicode.trim(cell).bytes
  trimmed.first()?.lower_ascii() == heading.bytes.first()
    and trimmed.last()?.lower_ascii() == heading.bytes.last()
    and heading_of(cell) == heading
}

// Whether a row holds headings other than the file's `first` ones. A row is taken for headings if
// it has all the `telltales` as cells, and none is if there are no telltales.
pub fn begins_second_table(
  cells: [Text],
  first: [Text],
  separator: csv.Separator,
  telltales: [Str],
) -> Bool {
  if telltales.is_empty() { return false }
  if has_telltales(cells, telltales) { return not repeats(cells, first) }

  // Two stray quotes make one cell of all the lines between them, which may include headings.
  cells.any(
    cell => cell.has('\n') and cell.lines().any(line => {
      hidden = line.split(separator).map(part => copy part)
      has_telltales(hidden, telltales) and not repeats(hidden, first)
    })
  )
}

fn has_telltales(cells: [Text], telltales: [Str]) -> Bool {
  telltales.all(telltale => cells.any(cell => spells(without_bom(cell), telltale)))
}

// `first` has been through `heading_of` already, with any byte-order mark left in, since the
// columns are looked up that way. So there the mark can only come off afterwards. The order only
// matters if there's a space beside the mark.
fn repeats(cells: [Text], first: [Text]) -> Bool {
  cells.map(cell => heading_of(without_bom(cell)))
    == first.map(heading => copy without_bom(heading))
}

// When files are joined, each may bring its own byte-order mark.
fn without_bom(cell: Str) -> Str { cell.trim_prefix("\u{feff}") }
