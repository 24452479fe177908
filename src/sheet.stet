// Reads the table or the customer list: a CSV file whose first row names the columns.
import csv
import ./cells { tidy }
import ./columns { Column, columns_of }
import ./line_breaks { has_line_break, has_no_line_break }
import ./rows { Row }
import ./second_exports { heading_key, reorders_names, starts_reordered_export }
import ./separators { find_separator, first_row }
import ./stray_quotes { hides_rows }

pub type Sheet { pub readonly column_names: List<Text>, pub readonly rows: List<Row> }
  // No two rows have the same number, so a report can name a row by it.
  claim every i in 0..@rows.size {
    every j in 0..i { @rows[j].number < @rows[i].number }
  }

  // A row only has the list's cells once it's been joined.
  claim every row in @rows { row.listing is none }

  // No row is the column names in another order, as they're written or ignoring capitals.
  claim every row in @rows { not reorders_names(row.cells, @column_names) }

pub fn Sheet.columns(self) -> List<Column> { columns_of(@column_names) }

pub spec fn Sheet.has_row(self, number: Int) -> Bool {
  any row in @rows { row.number == number }
}

pub proof fn number_is_unique(rows: [Row], number: Int) {
  require every i in 0..rows.size {
    every j in 0..i { rows[j].number < rows[i].number }
  }

  claim rows.count(row => row.number == number) == Int(any row in rows { row.number == number })
}

pub data SheetError { line: Int, message: Text }

// A row with too few or too many cells fails the whole table. Its values may have slid into other
// columns, so there's no telling whose message would be incomplete without it.
// `multiline` names the columns whose cells may have line breaks. `key` names a column that's
// expected, which helps to choose the separator.
pub fn Sheet.parse(text: Str, multiline: [Text] = [], key: Str? = none) -> Sheet {
  // Each CSV record after the first is one row, in order. None is lost, made up or mixed with
  // another.
  claim if succeeds {
    records = csv.table_of(csv.without_bom(text, true), find_separator(text, key))
    result.rows.size == records.size - 1
      and is_tidied(result.column_names, records[0])
      and every i, row in result.rows { is_tidied(row.cells, records[i + 1]) }
  }

  claim if succeeds {
    every row in result.rows { row.cells.size == result.column_names.size }
  }

  // Only a line break in a cell can make a record of several lines. There's none in a column's name
  // or outside the `multiline` columns, even in the part of a cell that's trimmed off.
  claim if succeeds {
    records = csv.table_of(csv.without_bom(text, true), find_separator(text, key))
    (every name in records[0] { has_no_line_break(name) })
      and every record in records { breaks_only_in(multiline, record, result.column_names) }
  }

  separator = find_separator(text, key)
  spec all_records = csv.table_of(csv.without_bom(text, true), separator)
  var reader = csv.reader(text, separator)
  column_names = next_cells(edit reader, separator)
    else fail SheetError { line: 1, message: "the table is empty, but needs a row of column names" }
  if reader.row.find_where(name => has_line_break(name)) is some(index) {
    fail SheetError {
      line: reader.line,
      message: "the name of column {index + 1} has a line break, which even --multiline doesn't allow. Look for a stray quote",
    }
  }

  for name in multiline {
    _ = Column.named(name, columns_of(column_names)) catch e {
      fail SheetError { line: reader.line, message: "--multiline: {e.message}" }
    }
  }

  name_keys = Set.of(column_names.map(name => heading_key(name)))
  var rows = List<Row>()
  loop {
    invariant rows.size < all_records.size
      and csv.table_of(reader.remaining(), separator) == all_records[rows.size + 1..]
    invariant every i in 0..=rows.size { breaks_only_in(multiline, all_records[i], column_names) }

    cells = next_cells(edit reader, separator) else break
    check_line_breaks(reader, separator, column_names, multiline)
    if cells.size != column_names.size {
      found = cells.size.with_noun("cell", "cells")
      fail SheetError {
        line: reader.line,
        message: "this row has {found}, but the first row has {column_names.size}",
      }
    }

    if starts_reordered_export(cells, column_names, name_keys) {
      fail SheetError {
        line: reader.line,
        message: "this row has the column names in another order. Put the columns of each export in the same order",
      }
    }

    if rows.last() is some(previous) and previous.number >= reader.row_number {
      panic("the CSV reader numbers its rows in rising order")
    }

    rows.push(Row { number: reader.row_number, cells })
  }

  Sheet { column_names, rows }
}

// The column names that `Sheet.parse` will find, if it finds any.
pub fn peek_column_names(text: Str, key: Str?) -> List<Text> {
  first_row(text, find_separator(text, key))
}

spec fn breaks_only_in(multiline: [Text], record: [List<u8>], column_names: [Text]) -> Bool {
  every index, cell in record {
    has_no_line_break(cell) or (index < column_names.size and multiline.has(column_names[index]))
  }
}

spec fn is_tidied(cells: [Text], record: [List<u8>]) -> Bool {
  cells.size == record.size and every i, cell in cells {
    any written: Text { written == record[i] and cell == tidy(written) }
  }
}

fn next_cells(edit reader: csv.Reader, separator: csv.Separator) -> List<Text>? {
  proved require reader.separator_byte() == separator and not reader.is_exact()
  claim reader.separator_byte() == separator and not reader.is_exact()
  claim if succeeds {
    records = csv.table_of((old reader).remaining(), separator)
    if result is some(cells) {
      records.size > 0
        and reader.row.size == records[0].size
        and (every i, written in reader.row { written == records[0][i] })
        and is_tidied(cells, records[0])
        and csv.table_of(reader.remaining(), separator) == records[1..]
    } else {
      records.size == 0
    }
  }

  has_row = reader.next() catch e {
    fail SheetError { line: e.line, message: "{e.kind.message()}" }
  }

  if not has_row { return none }
  reader.row.map(cell => tidy(cell))
}

// Refuses the reader's row if it could be several that stray quotes have joined. This looks at the
// cells as they were written, since trimming can hide a line break.
fn check_line_breaks(
  reader: csv.Reader,
  separator: csv.Separator,
  column_names: [Text],
  multiline: [Text],
) {
  claim if succeeds {
    every index, cell in reader.row {
      has_no_line_break(cell) or (index < column_names.size and multiline.has(column_names[index]))
    }
  }

  for index, cell in reader.row {
    if not has_line_break(cell) { continue }
    heading = column_names.get(index)
    if heading is some(name) and multiline.has(name) { continue }

    column = if heading is some(name) and name != "" { "\"{name}\"" } else { "{index + 1}" }
    fail SheetError {
      line: reader.line,
      message: "this row has a line break in column {column}. Look for a stray quote, or use --multiline if it's meant",
    }
  }

  if hides_rows(reader.row, separator) {
    fail SheetError {
      line: reader.line,
      message: "a cell in quotes seems to hold other rows of the table. Look for a stray quote",
    }
  }
}
