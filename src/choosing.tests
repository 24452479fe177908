import ./tables { by_number }

const customer_list = "no,tier\nC1,Gold\nC2,\nC3,basic\nC4,basic\nC4,basic\n,basic\n"

// Returns the numbers of the chosen customers. Each row is a number, a status and a note.
fn chosen(tests: [Str], rows: [Str]) -> List<Text> {
  (input, columns, grouping) = by_number("no,status,note\n{rows.join("\n")}", customer_list)
  conditions = tests.map(written => Condition.parse(written, columns))
  recipients.group(input.rows, grouping)
    .filter(customer => is_chosen(customer.rows, conditions, grouping))
    .map(customer => customer.key)
}

test "with no conditions, everyone is chosen" {
  expect chosen([], ["C1,late,", "C2,,", ",,"]) == ["C1", "C2", ""]
}

test "one row that meets one condition is enough" {
  rows = ["C1,paid,", "C2,paid,", "C3,paid,call", "C1,late,"]
  expect chosen(["status=late"], rows) == ["C1"]
  expect chosen(["note"], rows) == ["C3"]
  expect chosen(["note", "status=late"], rows) == ["C1", "C3"]
}

test "a condition is judged as after #if, and a blank cell just doesn't match" {
  rows = ["C1, LATE ,\u{200b}", "C2,,no", "C3,later,0"]
  expect chosen(["status = Late"], rows) == ["C1"]
  expect chosen(["note"], rows) == ["C2", "C3"]
  expect chosen(["status ="], rows) == ["C2"]
}

test "a condition on the list's columns is judged by the customer's row there" {
  rows = ["C1,,", "C2,,", "C3,,"]
  expect chosen(["customer.tier = gold"], rows) == ["C1"]
  expect chosen(["customer.tier"], rows) == ["C1", "C3"]
}

test "a customer without just one row in the list meets every condition on it, and no other" {
  rows = ["C4,paid,", "C9,paid,", "c1,paid,", ",paid,"]
  expect chosen([each("customer.tier = gold", "customer.tier", "customer.no = C1")], rows)
    == ["C4", "C9", "c1", ""]
  expect chosen(["status = late"], rows).is_empty()
}
