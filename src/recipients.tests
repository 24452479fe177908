import ./sheet { Sheet }

fn grouped(text: Str) -> List<(Text, List<Int>)> {
  recipients = group(Sheet.parse(text).rows, Column { name: "email", index: 1 })
  recipients.map(recipient => (recipient.key, recipient.rows.map(row => row.number)))
}

test "rows are grouped by address, whatever its capitals and spaces" {
  expect grouped("order,email\n1,b@x.test\n2,a@x.test\n3, B@X.test\n4,\n5,b+shop@x.test\n")
    == [("b@x.test", [2, 4]), ("a@x.test", [3]), ("", [5]), ("b+shop@x.test", [6])]
}

test "identical rows are both kept" {
  expect grouped("order,email\n1,a@x.test\n1,a@x.test\n") == [("a@x.test", [2, 3])]
}

test "a table with no rows has no recipients" { expect grouped("order,email\n").is_empty() }
