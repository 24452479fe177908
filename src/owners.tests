import ./sheet { Sheet }

// Each row is an address and an order.
fn rival(name: Str, recipient: Str, rows: [Str]) -> Int? {
  input = Sheet.parse("email,order\n{rows.join("\n")}")
  lines = ["From: shop@x.test", `To: {{email}}`, "Subject: Hi", `Attach: {{order}}.pdf`]
  template = Template.parse(lines.join("\n"), input.column_names)
  Owners.of_rows(template, input.rows).find_rival(name, recipient)
}

test "a file that only one recipient names is theirs" {
  rows = ["ann@x.test,1", "bob@x.test,10", "ANN@x.test,1"]
  expect rival("1.pdf", "ann@x.test", rows) is none
  expect rival("1.pdf", "bob@x.test", rows) == 2
}

test "a file that two recipients name is neither's" {
  rows = ["ann@x.test,1", "bob@x.test,1", "ann@x.test,1"]
  expect rival("1.pdf", "ann@x.test", rows) == 3
  expect rival("1.pdf", "bob@x.test", rows) == 2
}

test "a row with no address still owns its file" {
  expect rival("1.pdf", "ann@x.test", ["ann@x.test,1", ",1"]) == 3
}

test "another spelling doesn't make it another file" {
  expect rival("é.pdf", "ann@x.test", ["ann@x.test,é", "bob@x.test,{each("É", "e\u{301}")}"]) == 3
}

test "a file that no row names can be shared" {
  expect rival("terms.pdf", "ann@x.test", ["ann@x.test,1", "bob@x.test,2"]) is none
}
