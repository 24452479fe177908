// Guesses which separator a CSV file has.
import csv
import ./cells { is_just_an_address, tidy }

// The library's guess allows for a title above the column names, so the lines of a quoted cell can
// pass for a table with another separator. Here the first row is always the column names.
// If several separators split it, a wrong one leaves each address joined to its neighbor. A table
// with customer numbers may have no addresses, but there a wrong one hides the key's column.
pub fn find_separator(text: Str, key: Str?) -> csv.Separator {
  guess = csv.guess_separator(text)
  candidates: List<csv.Separator> = [guess, ',', ';', '\t', '|']
  var fitting = candidates.filter(separator => first_row(text, separator).size > 1)
  if key is some(name) {
    with_key = fitting.filter(separator => first_row(text, separator).has(name))
    if not with_key.is_empty() { fitting = with_key }
  }

  fitting.first_where(separator => finds_address(text, separator)) else fitting.first() else guess
}

// It's empty if there's none, or it can't be read.
pub fn first_row(text: Str, separator: csv.Separator) -> List<Text> {
  var reader = csv.reader(text, separator)
  has_row = reader.next() catch _ { false }
  if has_row { reader.row.map(cell => tidy(cell)) } else { [] }
}

fn finds_address(text: Str, separator: csv.Separator) -> Bool {
  var reader = csv.reader(text, separator)
  loop {
    has_row = reader.next() catch _ { false }
    if not has_row { return false }

    // An address may have a bar in it, but here that's more likely to be the separator.
    if reader.row.any(cell => is_just_an_address(cell) and not cell.has('|')) { return true }
  }
}
