import ./sheet { Sheet }
import ./tables { by_number }

// Each row is an address and an order.
fn rival(name: Str, recipient: Str, rows: [Str], pattern: Str = `{{order}}.pdf`) -> Int? {
  input = Sheet.parse("email,order\n{rows.join("\n")}")
  lines = ["From: shop@x.test", `To: {{email}}`, "Subject: Hi", "Attach: {pattern}"]
  template = Template.parse(lines.join("\n"), input.columns())
  grouping = Grouping.by_address(template.address_column)
  Owners.of_rows(template, grouping, input.rows).find_rival(name, recipient)
}

test "a file that only one recipient names is theirs" {
  rows = ["ann@x.test,1", "bob@x.test,10", "ANN@x.test,1"]
  expect rival("1.pdf", "ann@x.test", rows) is none
  expect rival("1.pdf", "bob@x.test", rows) == 2
}

test "a file that two recipients name is neither's" {
  rows = ["ann@x.test,1", "bob@x.test,1", "ann@x.test,1"]
  expect rival("1.pdf", "ann@x.test", rows) == 3
  expect rival("1.pdf", "bob@x.test", rows) == 2
}

test "a row with no address still owns its file" {
  expect rival("1.pdf", "ann@x.test", ["ann@x.test,1", ",1"]) == 3
}

test "another spelling doesn't make it another file" {
  expect rival("é.pdf", "ann@x.test", ["ann@x.test,é", "bob@x.test,{each("É", "e\u{301}")}"]) == 3
}

test "a row owns its file even if a condition keeps it from being sent" {
  pattern = each(
    `{{#if email = ann@x.test}}{{order}}.pdf{{/if}}`,
    `{{#any email = ann@x.test}} {{order}}.pdf {{/any}}`,
    `{{#if email = bob@x.test}}{{else}}{{order}}.pdf{{/if}}`,
    `{{#if email = bob@x.test}}draft-{{/if}}{{order}}.pdf`,
    `{{#each}}{{#if order}}{{#if email = ann@x.test}}{{order}}{{/if}}{{/if}}{{/each}}.pdf`,
  )
  expect rival("7.pdf", "ann@x.test", ["ann@x.test,7", "bob@x.test,7"], pattern) == 3
  expect rival("7.pdf", "ann@x.test", ["ann@x.test,7", "bob@x.test,8"], pattern) is none
}

test "a blank cell names no file" {
  pattern = `{{#if order}}terms{{order}}.pdf{{/if}}`
  expect rival("terms.pdf", "ann@x.test", ["ann@x.test,1", "bob@x.test,"], pattern) is none
}

test "a file that no row names can be shared" {
  expect rival("terms.pdf", "ann@x.test", ["ann@x.test,1", "bob@x.test,2"]) is none
}

// Each row is a customer and an order, and each row of the list is a customer and a reference.
fn rivals_of_c1(names: [Str], patterns: [Str], rows: [Str], listed: [Str]) -> List<Int?> {
  (input, columns, grouping) =
    by_number("no,order\n{rows.join("\n")}", "no,ref\n{listed.join("\n")}")
  head = ["From: shop@x.test", `To: {{no}}`, "Subject: Hi"].join("\n")
  template = Template.parse("{head}\nAttach: {patterns.join("\nAttach: ")}", columns)
  file_owners = Owners.of_rows(template, grouping, input.rows)
  names.map(name => file_owners.find_rival(name, "C1"))
}

test "a customer who's listed twice owns what each order spells with each of those rows" {
  rows = ["C2,1", "C2,2", "C2,1"]
  listed = ["C2,a", "C2,a", "C2,b", "C1,c"]
  expect rivals_of_c1(["a1", "a2", "b1", "b2", "c1"], [`{{customer.ref}}{{order}}`], rows, listed)
    == [2, 3, 2, 3, none]
}

test "a row that has no row in the list owns what it spells by itself" {
  pattern = `{{#if customer.ref}}{{customer.ref}}{{else}}x{{/if}}{{order}}`
  expect rivals_of_c1(["x1", "1", "a1"], [pattern], ["{each("C9", "")},1"], ["C1,a", ",a"])
    == [2, none, none]
}

test "a row of the list that has no orders owns nothing" {
  expect rivals_of_c1(["a"], [`{{customer.ref}}`], ["C1,1"], ["C5,a", "C1,a"]) == [none]
}

test "a number with thousands of rows in both files doesn't take their product in time" {
  rows = List.filled_by(5000, i => "0,{i}")
  listed = List.filled_by(5000, i => "0,r{i}")
  patterns = [`{{order}}`, `{{customer.ref}}`, `{{customer.no}}-{{order}}`]
  expect rivals_of_c1(
    ["4999", "r4999", "0-7"],
    patterns,
    rows.map(row => row[..]),
    listed.map(row => row[..]),
  ) == [5001, 2, 9]
}
