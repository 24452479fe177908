import ./sheet { Sheet }

// Each row is an address and an order.
fn rival(name: Str, recipient: Str, rows: [Str], pattern: Str = `{{order}}.pdf`) -> Int? {
  input = Sheet.parse("email,order\n{rows.join("\n")}")
  lines = ["From: shop@x.test", `To: {{email}}`, "Subject: Hi", "Attach: {pattern}"]
  template = Template.parse(lines.join("\n"), input.columns())
  grouping = Grouping.by_address(template.address_column)
  Owners.of_rows(template, grouping, input.rows).find_rival(name, recipient)
}

test "a file that only one recipient names is theirs" {
  rows = ["ann@x.test,1", "bob@x.test,10", "ANN@x.test,1"]
  expect rival("1.pdf", "ann@x.test", rows) is none
  expect rival("1.pdf", "bob@x.test", rows) == 2
}

test "a file that two recipients name is neither's" {
  rows = ["ann@x.test,1", "bob@x.test,1", "ann@x.test,1"]
  expect rival("1.pdf", "ann@x.test", rows) == 3
  expect rival("1.pdf", "bob@x.test", rows) == 2
}

test "a row with no address still owns its file" {
  expect rival("1.pdf", "ann@x.test", ["ann@x.test,1", ",1"]) == 3
}

test "another spelling doesn't make it another file" {
  expect rival("é.pdf", "ann@x.test", ["ann@x.test,é", "bob@x.test,{each("É", "e\u{301}")}"]) == 3
}

test "a row owns its file even if a condition keeps it from being sent" {
  pattern = each(
    `{{#if email = ann@x.test}}{{order}}.pdf{{/if}}`,
    `{{#any email = ann@x.test}} {{order}}.pdf {{/any}}`,
    `{{#if email = bob@x.test}}{{else}}{{order}}.pdf{{/if}}`,
    `{{#if email = bob@x.test}}draft-{{/if}}{{order}}.pdf`,
    `{{#each}}{{#if order}}{{#if email = ann@x.test}}{{order}}{{/if}}{{/if}}{{/each}}.pdf`,
  )
  expect rival("7.pdf", "ann@x.test", ["ann@x.test,7", "bob@x.test,7"], pattern) == 3
  expect rival("7.pdf", "ann@x.test", ["ann@x.test,7", "bob@x.test,8"], pattern) is none
}

test "a blank cell names no file" {
  pattern = `{{#if order}}terms{{order}}.pdf{{/if}}`
  expect rival("terms.pdf", "ann@x.test", ["ann@x.test,1", "bob@x.test,"], pattern) is none
}

test "a file that no row names can be shared" {
  expect rival("terms.pdf", "ann@x.test", ["ann@x.test,1", "bob@x.test,2"]) is none
}
