// Fills a template's sections from one recipient's rows.
//
// A value or an {{#if}} looks at `rows`, which are those in scope: all of the recipient's, or just
// one of them inside {{#each}} or a file's name. An {{#any}} always looks at `all_rows`.
import ./columns { Column }
import ./conditions { Condition, meets }
import ./reasons { Reason }
import ./rows { Row }
import ./sections { Node }

// All of one recipient's rows. An {{#any}} may be asked once for each of them, so its answer is
// kept.
pub type AllRows {
  pub readonly rows: [Row],
  answers: Map<Condition, Bool>,
  first_missing: Map<Column, Reason?>,
}
  claim every condition, answer in @answers { answer == is_met_by_any(@rows, condition) }
  claim every column, reason in @first_missing { (reason is not none) == has_blank(@rows, column) }

pub fn AllRows.new(rows: [Row]) -> AllRows {
  claim result.rows == rows

  AllRows { rows, answers: Map(), first_missing: Map() }
}

fn AllRows.any_meets(edit self, condition: Condition) -> Bool {
  claim @rows == old @rows
  claim result == is_met_by_any(@rows, condition)

  if @answers.get(condition) is some(known) { return known }
  answer = is_met_by_any(@rows, condition)
  @answers[condition] = answer
  answer
}

// Adds a reason for each blank cell in the column. If it's asked again, it only repeats the first,
// since all of them for each row would be quadratic.
fn AllRows.require_values(edit self, column: Column, edit reasons: List<Reason>) {
  claim @rows == old @rows
  claim reasons.size >= (old reasons).size
  claim (reasons.size > (old reasons).size) == has_blank(@rows, column)

  if @first_missing.get(column) is some(known) {
    if known is some(reason) { reasons.push(reason) }
    return
  }

  missing = missing_values(column, @rows)
  @first_missing[column] = missing.first()
  reasons.append(missing)
}

spec fn has_blank(rows: [Row], column: Column) -> Bool {
  any row in rows { row.cell(column) == "" }
}

// Returns the text, which is incomplete if any reason was added.
pub fn fill(
  nodes: [Node],
  rows: [Row],
  edit all_rows: AllRows,
  edit reasons: List<Reason>,
) -> Text {
  claim all_rows.rows == (old all_rows).rows
  claim reasons.size >= (old reasons).size
  claim (reasons.size == (old reasons).size) == can_fill(nodes, rows, all_rows.rows)
  claim if can_fill(nodes, rows, all_rows.rows) { result == wording(nodes, rows, all_rows.rows) }

  var text = ""
  for node in nodes { text.add(fill_node(node, rows, edit all_rows, edit reasons)) }

  text
}

// Whether each value that the text needs is there, and is the same in all the rows in scope.
pub spec fn can_fill(nodes: [Node], rows: [Row], all_rows: [Row]) -> Bool {
  every node in nodes { can_fill_node(node, rows, all_rows) }
}

spec fn can_fill_node(node: Node, rows: [Row], all_rows: [Row]) -> Bool {
  match node {
    :text(_) => true
    :value(column) => every row in rows {
      row.cell(column) != "" and row.cell(column) == rows[0].cell(column)
    }
    :each_row(body) => every i in 0..rows.size { can_fill(body, rows[i..i + 1], all_rows) }
    :if_all(condition, then, otherwise) => if every row in rows { meets(row, condition) } {
      can_fill(then, rows, all_rows)
    } else {
      (every row in rows { not meets(row, condition) })
        and can_choose_else(condition, otherwise, rows)
        and can_fill(otherwise, rows, all_rows)
    }
    :if_any(condition, then, otherwise) => if is_met_by_any(all_rows, condition) {
      can_fill(then, rows, all_rows)
    } else {
      can_choose_else(condition, otherwise, all_rows) and can_fill(otherwise, rows, all_rows)
    }
  }
}

// A blank cell never chooses a comparison's {{else}} part, unless there's nothing in that.
spec fn can_choose_else(condition: Condition, otherwise: [Node], compared: [Row]) -> Bool {
  if has_blank(compared, condition.column) { condition.folded_value is none or otherwise.size == 0 }
}

// The text that the nodes stand for, where they can be filled. It has only the template's own words
// and cells of these rows.
pub spec fn wording(nodes: [Node], rows: [Row], all_rows: [Row]) -> [u8] {
  last = nodes.last() else return ""
  wording(nodes[..nodes.size - 1], rows, all_rows) + node_wording(last, rows, all_rows)
}

spec fn repeated_wording(body: [Node], rows: [Row], all_rows: [Row]) -> [u8] {
  if rows.size == 0 { return "" }
  repeated_wording(body, rows[..rows.size - 1], all_rows)
    + wording(body, rows[rows.size - 1..], all_rows)
}

spec fn node_wording(node: Node, rows: [Row], all_rows: [Row]) -> [u8] {
  match node {
    :text(text) => text
    :value(column) => if rows.size == 0 { "" } else { rows[0].cell(column) }
    :each_row(body) => repeated_wording(body, rows, all_rows)
    :if_all(condition, then, otherwise) => if every row in rows { meets(row, condition) } {
      wording(then, rows, all_rows)
    } else {
      wording(otherwise, rows, all_rows)
    }
    :if_any(condition, then, otherwise) => if is_met_by_any(all_rows, condition) {
      wording(then, rows, all_rows)
    } else {
      wording(otherwise, rows, all_rows)
    }
  }
}

fn fill_node(node: Node, rows: [Row], edit all_rows: AllRows, edit reasons: List<Reason>) -> Text {
  claim all_rows.rows == (old all_rows).rows
  claim reasons.size >= (old reasons).size
  claim (reasons.size == (old reasons).size) == can_fill_node(node, rows, all_rows.rows)
  claim if can_fill_node(node, rows, all_rows.rows) {
    result == node_wording(node, rows, all_rows.rows)
  }

  match node {
    :text(text) => text
    :value(column) => fill_value(column, rows, edit reasons)
    :each_row(body) => {
      var text = ""
      for at in 0..rows.size {
        text.add(fill(body, rows[at..at + 1], edit all_rows, edit reasons))
      }

      text
    }
    :if_all(condition, then, otherwise) => {
      failing = rows.first_where(row => not meets(row, condition))
        else return fill(then, rows, edit all_rows, edit reasons)
      if rows.first_where(row => meets(row, condition)) is some(passing) {
        reasons.push(disagreement(passing, failing, condition.column))
        return ""
      }

      if else_needs_values(condition, otherwise) {
        reasons.append(missing_values(condition.column, rows))
      }

      fill(otherwise, rows, edit all_rows, edit reasons)
    }
    :if_any(condition, then, otherwise) => if all_rows.any_meets(condition) {
      fill(then, rows, edit all_rows, edit reasons)
    } else {
      if else_needs_values(condition, otherwise) {
        all_rows.require_values(condition.column, edit reasons)
      }

      fill(otherwise, rows, edit all_rows, edit reasons)
    }
  }
}

// Whether the compared cells are required if the {{else}} part is taken.
fn else_needs_values(condition: Condition, otherwise: [Node]) -> Bool {
  condition.folded_value is not none and not otherwise.is_empty()
}

fn missing_values(column: Column, rows: [Row]) -> List<Reason> {
  blank_rows = rows.filter(row => row.cell(column) == "")
  blank_rows.map(row => Reason.for_blank(row, column))
}

fn fill_value(column: Column, rows: [Row], edit reasons: List<Reason>) -> Text {
  claim reasons.size >= (old reasons).size
  claim (reasons.size == (old reasons).size) == every row in rows {
    row.cell(column) != "" and row.cell(column) == rows[0].cell(column)
  }

  claim if reasons.size == (old reasons).size {
    result == if rows.size == 0 { "" } else { rows[0].cell(column) }
  }

  reasons.append(missing_values(column, rows))

  first = rows.first_where(row => row.cell(column) != "") else return ""
  value = first.cell(column)
  if rows.first_where(row => row.cell(column) != "" and row.cell(column) != value) is some(other) {
    reasons.push(disagreement(first, other, column))
  }

  value
}

fn is_met_by_any(rows: [Row], condition: Condition) -> Bool {
  claim result == any row in rows { meets(row, condition) }

  rows.any(row => meets(row, condition))
}

fn disagreement(a: Row, b: Row, column: Column) -> Reason {
  :rows_disagree(min(a.number, b.number), max(a.number, b.number), column.name)
}
