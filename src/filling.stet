// Fills a template's sections from one recipient's rows.
//
// A value or an {{#if}} looks at `rows`, which are those in scope: all of the recipient's, or just
// one of them inside {{#each}} or a file's name. An {{#any}} always looks at `all_rows`.
import ./capitals
import ./columns { Column }
import ./reasons { Reason }
import ./rows { Row }
import ./sections { Condition, Node, shows }

// All of one recipient's rows. An {{#any}} may be asked once for each of them, so its answer is
// kept.
pub type AllRows {
  pub readonly rows: [Row],
  answers: Map<Condition, Bool>,
  first_missing: Map<Column, Reason?>,
}
  claim every condition, answer in @answers { answer == is_met_by_any(@rows, condition) }
  claim every column, reason in @first_missing { (reason is not none) == has_blank(@rows, column) }

pub fn AllRows.new(rows: [Row]) -> AllRows {
  claim result.rows == rows

  AllRows { rows, answers: Map(), first_missing: Map() }
}

fn AllRows.any_meets(edit self, condition: Condition) -> Bool {
  claim @rows == old @rows
  claim result == is_met_by_any(@rows, condition)

  if @answers.get(condition) is some(known) { return known }
  answer = is_met_by_any(@rows, condition)
  @answers[condition] = answer
  answer
}

// Adds a reason for each blank cell in the column. If it's asked again, it only repeats the first,
// since all of them for each row would be quadratic.
fn AllRows.require_values(edit self, column: Column, edit reasons: List<Reason>) {
  claim @rows == old @rows
  claim reasons.size >= (old reasons).size
  claim (reasons.size > (old reasons).size) == has_blank(@rows, column)

  if @first_missing.get(column) is some(known) {
    if known is some(reason) { reasons.push(reason) }
    return
  }

  missing = missing_values(column, @rows)
  @first_missing[column] = missing.first()
  reasons.append(missing)
}

spec fn has_blank(rows: [Row], column: Column) -> Bool {
  any row in rows { row.cell(column) == "" }
}

// Returns the text, which is incomplete if any reason was added.
pub fn fill(
  nodes: [Node],
  rows: [Row],
  edit all_rows: AllRows,
  edit reasons: List<Reason>,
) -> Text {
  claim all_rows.rows == (old all_rows).rows
  claim reasons.size >= (old reasons).size
  claim (reasons.size == (old reasons).size) == can_fill(nodes, rows, all_rows.rows)
  claim if can_fill(nodes, rows, all_rows.rows) { result == wording(nodes, rows, all_rows.rows) }

  var text = ""
  for node in nodes { text.add(fill_node(node, rows, edit all_rows, edit reasons)) }

  text
}

// Whether each value that the text needs is there, and is the same in all the rows in scope.
pub spec fn can_fill(nodes: [Node], rows: [Row], all_rows: [Row]) -> Bool {
  every node in nodes { can_fill_node(node, rows, all_rows) }
}

spec fn can_fill_node(node: Node, rows: [Row], all_rows: [Row]) -> Bool {
  match node {
    :text(_) => true
    :value(column) => every row in rows {
      row.cell(column) != "" and row.cell(column) == rows[0].cell(column)
    }
    :each_row(body) => every i in 0..rows.size { can_fill(body, rows[i..i + 1], all_rows) }
    :if_all(condition, then, otherwise) => if every row in rows { meets(row, condition) } {
      can_fill(then, rows, all_rows)
    } else {
      (every row in rows { not meets(row, condition) })
        and can_choose_else(condition, otherwise, rows)
        and can_fill(otherwise, rows, all_rows)
    }
    :if_any(condition, then, otherwise) => if is_met_by_any(all_rows, condition) {
      can_fill(then, rows, all_rows)
    } else {
      can_choose_else(condition, otherwise, all_rows) and can_fill(otherwise, rows, all_rows)
    }
  }
}

// A blank cell never chooses a comparison's {{else}} part, unless there's nothing in that.
spec fn can_choose_else(condition: Condition, otherwise: [Node], compared: [Row]) -> Bool {
  if has_blank(compared, condition.column) { condition.equals is none or otherwise.size == 0 }
}

// The text that the nodes stand for, where they can be filled. It has only the template's own words
// and cells of these rows.
pub spec fn wording(nodes: [Node], rows: [Row], all_rows: [Row]) -> [u8] {
  last = nodes.last() else return ""
  wording(nodes[..nodes.size - 1], rows, all_rows) + node_wording(last, rows, all_rows)
}

spec fn repeated_wording(body: [Node], rows: [Row], all_rows: [Row]) -> [u8] {
  if rows.size == 0 { return "" }
  repeated_wording(body, rows[..rows.size - 1], all_rows)
    + wording(body, rows[rows.size - 1..], all_rows)
}

spec fn node_wording(node: Node, rows: [Row], all_rows: [Row]) -> [u8] {
  match node {
    :text(text) => text
    :value(column) => if rows.size == 0 { "" } else { rows[0].cell(column) }
    :each_row(body) => repeated_wording(body, rows, all_rows)
    :if_all(condition, then, otherwise) => if every row in rows { meets(row, condition) } {
      wording(then, rows, all_rows)
    } else {
      wording(otherwise, rows, all_rows)
    }
    :if_any(condition, then, otherwise) => if is_met_by_any(all_rows, condition) {
      wording(then, rows, all_rows)
    } else {
      wording(otherwise, rows, all_rows)
    }
  }
}

fn fill_node(node: Node, rows: [Row], edit all_rows: AllRows, edit reasons: List<Reason>) -> Text {
  claim all_rows.rows == (old all_rows).rows
  claim reasons.size >= (old reasons).size
  claim (reasons.size == (old reasons).size) == can_fill_node(node, rows, all_rows.rows)
  claim if can_fill_node(node, rows, all_rows.rows) {
    result == node_wording(node, rows, all_rows.rows)
  }

  match node {
    :text(text) => text
    :value(column) => fill_value(column, rows, edit reasons)
    :each_row(body) => {
      var text = ""
      for at in 0..rows.size {
        text.add(fill(body, rows[at..at + 1], edit all_rows, edit reasons))
      }

      text
    }
    :if_all(condition, then, otherwise) => {
      failing = rows.first_where(row => not meets(row, condition))
        else return fill(then, rows, edit all_rows, edit reasons)
      if rows.first_where(row => meets(row, condition)) is some(passing) {
        reasons.push(disagreement(passing, failing, condition.column))
        return ""
      }

      if else_needs_values(condition, otherwise) {
        reasons.append(missing_values(condition.column, rows))
      }

      fill(otherwise, rows, edit all_rows, edit reasons)
    }
    :if_any(condition, then, otherwise) => if all_rows.any_meets(condition) {
      fill(then, rows, edit all_rows, edit reasons)
    } else {
      if else_needs_values(condition, otherwise) {
        all_rows.require_values(condition.column, edit reasons)
      }

      fill(otherwise, rows, edit all_rows, edit reasons)
    }
  }
}

// Whether the compared cells are required if the {{else}} part is taken.
fn else_needs_values(condition: Condition, otherwise: [Node]) -> Bool {
  condition.equals is not none and not otherwise.is_empty()
}

fn missing_values(column: Column, rows: [Row]) -> List<Reason> {
  blank_rows = rows.filter(row => row.cell(column) == "")
  blank_rows.map(row => Reason.for_blank(row, column))
}

fn fill_value(column: Column, rows: [Row], edit reasons: List<Reason>) -> Text {
  claim reasons.size >= (old reasons).size
  claim (reasons.size == (old reasons).size) == every row in rows {
    row.cell(column) != "" and row.cell(column) == rows[0].cell(column)
  }

  claim if reasons.size == (old reasons).size {
    result == if rows.size == 0 { "" } else { rows[0].cell(column) }
  }

  reasons.append(missing_values(column, rows))

  first = rows.first_where(row => row.cell(column) != "") else return ""
  value = first.cell(column)
  if rows.first_where(row => row.cell(column) != "" and row.cell(column) != value) is some(other) {
    reasons.push(disagreement(first, other, column))
  }

  value
}

// Returns each text that one row could fill the nodes with, whichever way their conditions went.
pub fn fill_every_way(nodes: [Node], row: Row) -> List<Text> {
  claim every text: List<u8> {
    could_say(nodes, row, text) == any found in result { found == text }
  }

  var texts: List<Text> = [""]
  for at, node in nodes {
    // The texts are all that the nodes so far could say.
    invariant every text: List<u8> {
      could_say(nodes[..at], row, text) == any found in texts { found == text }
    }

    texts = add_each_ending(texts, fill_node_every_way(node, row))
  }

  texts
}

fn add_each_ending(starts: [Text], endings: [Text]) -> List<Text> {
  claim every text: List<u8> {
    (any found in result { found == text }) == is_start_and_ending(text, starts, endings)
  }

  var texts = List<Text>()
  for start in starts {
    for ending in endings {
      joined = start + ending
      prove joined.bytes[..start.size] == start and joined.bytes[start.size..] == ending
      texts.push(joined)
    }
  }

  texts
}

spec fn is_start_and_ending(text: [u8], starts: [Text], endings: [Text]) -> Bool {
  any cut in 0..=text.size {
    (any start in starts { start == text[..cut] })
      and any ending in endings { ending == text[cut..] }
  }
}

// Whether some choice of branches gives this text. It never looks at a condition.
pub spec fn could_say(nodes: [Node], row: Row, text: [u8]) -> Bool {
  last = nodes.last() else return text.size == 0
  any cut in 0..=text.size {
    could_say(nodes[..nodes.size - 1], row, text[..cut]) and node_could_say(last, row, text[cut..])
  }
}

spec fn node_could_say(node: Node, row: Row, text: [u8]) -> Bool {
  match node {
    :text(words) => text == words
    :value(column) => text.size > 0 and text == row.cell(column)
    :each_row(body) => could_say(body, row, text)
    :if_all(_, then, otherwise) | :if_any(_, then, otherwise) =>
      could_say(then, row, text) or could_say(otherwise, row, text)
  }
}

// What a row really says is among the things that it could.
pub proof fn could_say_its_wording(nodes: [Node], rows: [Row], all_rows: [Row]) {
  require rows.size == 1, can_fill(nodes, rows, all_rows)
  claim could_say(nodes, rows[0], wording(nodes, rows, all_rows))

  if nodes.last() is some(last) {
    could_say_its_wording(nodes[..nodes.size - 1], rows, all_rows)
  }
}

pub spec fn say_the_same(nodes: [Node], a: Row, b: Row) -> Bool {
  every text: List<u8> { could_say(nodes, a, text) == could_say(nodes, b, text) }
}

// What a row could say depends only on its cells in the columns that the nodes show.
pub proof fn only_values_matter(nodes: [Node], a: Row, b: Row) {
  require every column: Column {
    if shows(nodes, column) { a.cell(column) == b.cell(column) }
  }

  claim say_the_same(nodes, a, b)

  if nodes.last() is some(last) {
    only_values_matter(nodes[..nodes.size - 1], a, b)
    match last {
      :text(_) | :value(_) => {}
      :each_row(body) => only_values_matter(body, a, b)
      :if_all(_, then, otherwise) | :if_any(_, then, otherwise) => {
        only_values_matter(then, a, b)
        only_values_matter(otherwise, a, b)
      }
    }
  }
}

fn fill_node_every_way(node: Node, row: Row) -> List<Text> {
  claim every text: List<u8> {
    node_could_say(node, row, text) == any found in result { found == text }
  }

  match node {
    :text(text) => [text]
    :value(column) => if row.cell(column) == "" { [] } else { [row.cell(column)] }
    :each_row(body) => fill_every_way(body, row)
    :if_all(_, then, otherwise) | :if_any(_, then, otherwise) =>
      fill_every_way(then, row) + fill_every_way(otherwise, row)
  }
}

fn is_met_by_any(rows: [Row], condition: Condition) -> Bool {
  claim result == any row in rows { meets(row, condition) }

  rows.any(row => meets(row, condition))
}

pub fn meets(row: Row, condition: Condition) -> Bool {
  cell = row.cell(condition.column)
  wanted = condition.equals else return cell != ""
  capitals.key(cell) == wanted
}

fn disagreement(a: Row, b: Row, column: Column) -> Reason {
  :rows_disagree(min(a.number, b.number), max(a.number, b.number), column.name)
}
