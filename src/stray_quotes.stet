// Guesses whether a cell of several lines is really several rows. Only a --multiline column can
// have such a cell.
import csv
import ./cells { is_just_an_address }
import ./line_breaks { cr_or_lf, has_line_break }

// Two stray quotes in one column, such as ditto marks, are valid CSV. They join the rows between
// them into one, which would put one customer's order in another's draft. The cell that they make
// starts with the rest of one row, ends with the start of another, and has an address among those.
// Either row may have separators to spare, as in `Ruler, steel`, and the address may be mistyped.
pub fn hides_rows(cells: [Text], separator: csv.Separator) -> Bool {
  for index, cell in cells {
    if not has_line_break(cell) or not cell.has('@') { continue }

    lines = cell.split_in(cr_or_lf).list()
    if lines.any(line => looks_like_row(line, separator)) { return true }

    widths = lines.map(line => line.split(separator).count())
    if widths[0] >= cells.size - index and widths[widths.size - 1] >= index + 1 { return true }
  }

  false
}

// Whether the line would be several cells, and one of them just an address. That gives a row away
// even if it's short of cells.
fn looks_like_row(line: Str, separator: csv.Separator) -> Bool {
  line.has(separator) and line.split(separator).any(cell => is_just_an_address(cell))
}
