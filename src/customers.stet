// The customer list, and what has to be true of a customer before a letter is composed for them.
import ./columns { Column }
import ./headers { Address }
import ./reasons { Held, Reason }
import ./rows { Listing, Row, cell_at }

// The rows are frozen so that all of a customer's orders can share one.
pub type CustomerList {
  pub readonly rows: List<Frozen<Listing>>,
  pub readonly key_column: Column,
  by_key: Map<Text, List<Frozen<Listing>>>,
}
  claim every row in @rows { @by_key.has(cell_at(row.cells, @key_column.index)) }
  claim every key, found in @by_key {
    found == @rows.filter(row => cell_at(row.cells, @key_column.index) == key)
  }

pub fn CustomerList.new(rows: [Row], key_column: Column) -> CustomerList {
  claim result.key_column == key_column and result.rows.size == rows.size
  claim every i, row in result.rows { row.number == rows[i].number and row.cells == rows[i].cells }

  frozen = rows.map(row => Frozen.of(Listing { number: row.number, cells: row.cells }))
  CustomerList {
    rows: frozen,
    key_column,
    by_key: frozen.group_by(row => cell_at(row.cells, key_column.index)),
  }
}

// A blank key is nobody's.
pub fn CustomerList.rows_for(self, key: Str) -> [Frozen<Listing>] {
  claim if key == "" {
    result.size == 0
  } else {
    result == @rows.filter(row => cell_at(row.cells, @key_column.index) == key)
  }

  if key != "" and @by_key.get(key) is some(found) { found } else { [] }
}

pub fn check_number(key: Str, list: CustomerList?) fails Held {
  claim succeeds == is_known(key, list)

  if key == "" { fail Held.because([:no_customer_number]) }
  known = list else return
  match known.rows_for(key) {
    [] => fail Held.because([:not_listed(key)])
    [_] => {}
    [first, second, ..] => fail Held.because([:listed_twice(key, first.number, second.number)])
  }
}

pub spec fn is_known(key: Str, list: CustomerList?) -> Bool {
  key != "" and if list is some(known) { known.rows_for(key).size == 1 }
}

// If one row's address is out of line, its customer number may be the slip, so nothing is sent.
pub fn check_addresses(rows: [Row], column: Column) fails Held {
  claim succeeds == has_one_address(rows, column)

  first_valid = rows.first_where(row => Address.of(row.cell(column)) is not none)
  var reasons = List<Reason>()
  for row in rows {
    address = row.cell(column)
    if address == "" {
      reasons.push(Reason.for_blank(row, column))
    } else if Address.of(address) is none {
      reasons.push(Reason.for_bad_address(row, column))
    } else if first_valid is some(first)
        and first.cell(column).lower_ascii() != address.lower_ascii() {
      reasons.push(:different_address(row.number, first.number))
    }
  }

  if not reasons.is_empty() { fail Held.because(reasons) }
}

pub spec fn has_one_address(rows: [Row], column: Column) -> Bool {
  every row in rows {
    row.cell(column) != ""
      and Address.of(row.cell(column)) is not none
      and row.cell(column).lower_ascii() == rows[0].cell(column).lower_ascii()
  }
}
