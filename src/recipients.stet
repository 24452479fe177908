// Groups the table's rows by the address or the customer that they're for.
import ./columns { Column }
import ./customers { CustomerList }
import ./rows { Listing, Row, cell_at }

pub type Grouping =
  | by_address(address_column: Column)
  | by_customer(key_column: Column, list: CustomerList?)

// Rows belong to the same recipient if they have the same key. It may be blank or invalid.
pub fn key_of(row: Row, grouping: Grouping) -> Text {
  // A customer number is the row's cell exactly, so C1 isn't c1, and 007 isn't 7.
  claim if grouping is :by_customer(column, _) and column.index < row.cells.size {
    result == row.cells[column.index]
  }

  match grouping {
    :by_address(column) => row.cell(column).lower_ascii()
    :by_customer(column, _) => cell_at(row.cells, column.index)
  }
}

// The rows of the customer list that have this key, if there's a list.
pub fn Grouping.listings(self, key: Str) -> [Frozen<Listing>] {
  // The claims on who owns a file find the list's rows through this function.
  claim if self is :by_customer(_, some(list)) and key != "" {
    result == list.rows.filter(row => cell_at(row.cells, list.key_column.index) == key)
  } else {
    result.size == 0
  }

  if self is :by_customer(_, some(list)) { list.rows_for(key) } else { [] }
}

// Gives the row its customer's cells, if the list has just one row for them.
pub fn Grouping.join(self, row: Row) -> Row {
  claim result.number == row.number and result.cells == row.cells

  if @listings(key_of(row, self)) is [listing] { row.joined(listing) } else { row }
}

pub data Recipient { key: Text, rows: List<Row> }

// Returns the recipients in the order in which they first appear.
pub fn group(rows: [Row], grouping: Grouping) -> List<Recipient> {
  // Each recipient has all of their own rows, in order, and nobody else's.
  claim every recipient in result {
    recipient.rows.size > 0
      and recipient.rows == rows.filter(row => key_of(row, grouping) == recipient.key)
  }

  // Nobody gets two messages.
  claim every i in 0..result.size {
    every j in 0..i { result[j].key != result[i].key }
  }

  // No row is lost or repeated.
  claim every number: Int {
    result.sum(recipient => recipient.rows.count(row => row.number == number))
      == rows.count(row => row.number == number)
  }

  groups = rows.group_by(row => key_of(row, grouping))
  prove every number: Int {
    groups.entry_list().sum(entry => entry.value.sum(row => Int(row.number == number)))
      == rows.sum(row => Int(row.number == number))
  } by {
    sum_by_groups(rows, row => key_of(row, grouping), groups, row => Int(row.number == number))
  }

  groups.entry_list().map(entry => Recipient { key: entry.key, rows: entry.value })
}
