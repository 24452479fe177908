import ./sheet { Sheet }

const by_email = Grouping.by_address(Column { name: "email", index: 1 })

fn grouped(text: Str, grouping: Grouping = by_email) -> List<(Text, List<Int>)> {
  recipients = group(Sheet.parse(text).rows, grouping)
  recipients.map(recipient => (recipient.key, recipient.rows.map(row => row.number)))
}

test "rows are grouped by address, whatever its capitals and spaces" {
  expect grouped("order,email\n1,b@x.test\n2,a@x.test\n3, B@X.test\n4,\n5,b+shop@x.test\n")
    == [("b@x.test", [2, 4]), ("a@x.test", [3]), ("", [5]), ("b+shop@x.test", [6])]
}

test "identical rows are both kept" {
  expect grouped("order,email\n1,a@x.test\n1,a@x.test\n") == [("a@x.test", [2, 3])]
}

test "a table with no rows has no recipients" { expect grouped("order,email\n").is_empty() }

test "customer numbers are trimmed, and then have to match exactly" {
  by_number = Grouping.by_customer(Column { name: "no", index: 0 }, none)
  expect grouped("no,item\nC1,a\nc1,a\n007,a\n7,a\n C1 ,a\n,a\n\u{200b},a\n", by_number)
    == [("C1", [2, 6]), ("c1", [3]), ("007", [4]), ("7", [5]), ("", [7, 8])]
}

test "a row is joined with the list's one row that has its key" {
  number = Column { name: "no", index: 0 }
  list = CustomerList(Sheet.parse("no,name\nC2,Bo\nC1,Ann\n,Cy\nC2,Bo\n007,Di\n").rows, number)
  grouping = Grouping.by_customer(number, list)
  rows =
    Sheet.parse("no,item\nC1,a\nc1,a\nC2,a\n,a\n7,a\n007,a\n").rows.map(row => grouping.join(row))
  expect rows.map(row => "{row.cell(Column { name: "name", index: 1, is_listed: true })}")
    == ["Ann", "", "", "", "", "Di"]
}
