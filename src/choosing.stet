// Which recipients --only chooses. Everyone else is skipped.
import ./conditions { Condition, meets }
import ./recipients { Grouping, key_of }
import ./rows { Row, cell_at }

// `rows` are one recipient's. With no conditions, everyone is chosen.
pub fn is_chosen(rows: [Row], conditions: [Condition], grouping: Grouping) -> Bool {
  claim result == is_wanted(rows, conditions, grouping)

  conditions.is_empty()
    or rows.any(row => conditions.any(condition => chooses(condition, row, grouping)))
}

pub spec fn is_wanted(rows: [Row], conditions: [Condition], grouping: Grouping) -> Bool {
  conditions.size == 0 or any row in rows {
    any condition in conditions { is_met(condition, row, grouping) }
  }
}

// A condition on the list's columns is judged by the customer's one row there. With no such row
// there's no telling, so it's met, and the customer is held back where someone will notice.
spec fn is_met(condition: Condition, row: Row, grouping: Grouping) -> Bool {
  if condition.column.is_listed {
    if grouping is :by_customer(_, some(list)) {
      key = key_of(row, grouping)
      found = list.rows.filter(listing => cell_at(listing.cells, list.key_column.index) == key)
      key == "" or found.size != 1 or meets(row.joined(found[0]), condition)
    }
  } else {
    meets(row, condition)
  }
}

fn chooses(condition: Condition, row: Row, grouping: Grouping) -> Bool {
  claim result == is_met(condition, row, grouping)

  if not condition.column.is_listed { return meets(row, condition) }
  [listing] = grouping.listings(key_of(row, grouping)) else return true
  meets(row.joined(listing), condition)
}
