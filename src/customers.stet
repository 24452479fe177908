// What has to be true of a customer before a letter is composed for them.
import ./headers { Address }
import ./reasons { Held, Reason }
import ./sheet { Column, Row }

pub fn check_number(key: Str) fails Held {
  claim fails == (key == "")

  if key == "" { fail Held.because([:no_customer_number]) }
}

// If one row's address is out of line, its customer number may be the slip, so nothing is sent.
pub fn check_addresses(rows: [Row], column: Column) fails Held {
  claim succeeds == has_one_address(rows, column)

  first_valid = rows.first_where(row => Address.of(row.cell(column)) is not none)
  var reasons = List<Reason>()
  for row in rows {
    address = row.cell(column)
    if address == "" {
      reasons.push(:missing_value(row.number, column.name))
    } else if Address.of(address) is none {
      reasons.push(:invalid_address_in_row(row.number))
    } else if first_valid is some(first)
        and first.cell(column).lower_ascii() != address.lower_ascii() {
      reasons.push(:different_address(row.number, first.number))
    }
  }

  if not reasons.is_empty() { fail Held.because(reasons) }
}

pub spec fn has_one_address(rows: [Row], column: Column) -> Bool {
  every row in rows {
    row.cell(column) != ""
      and Address.of(row.cell(column)) is not none
      and row.cell(column).lower_ascii() == rows[0].cell(column).lower_ascii()
  }
}
