import ./sheet { Sheet }

// Each row is an address, a name and an item.
fn letter(body: Str, rows: [Str]) -> Letter {
  input = Sheet.parse("email,name,item\n{rows.join("\n")}")
  head = ["From: shop@x.test", `To: {{email}}`, `Subject: For {{name}}`].join("\n")
  compose(Template.parse("{head}\n\n{body}", input.column_names), input.rows)
}

fn reasons_for(body: Str, rows: [Str]) -> List<Reason> {
  _ = letter(body, rows) catch Held(held) { return held.reasons }
  []
}

test "a letter goes to the address as its first row spells it" {
  expect letter(`{{#each}}{{item}};{{/each}}`, ["Ann@x.test,Ann,pen", "ann@x.test,Ann,ink"])
    == Letter { to: "Ann@x.test", subject: "For Ann", body: "pen;ink;\n" }
}

test "even an empty body ends its line" { expect letter("", ["a@x.test,Ann,"]).body == "\n" }

test "a value that's missing in several places is reported once" {
  expect reasons_for(`{{name}} {{item}} {{name}}`, ["a@x.test,,"])
    == [:missing_value(2, "name"), :missing_value(2, "item")]
}

test "a line break in a cell is fine in the body, but not in a header" {
  expect letter(`{{item}}`, ["a@x.test,Ann,\"pen\r\nBcc: e@x.test\""]).body
    == "pen\nBcc: e@x.test\n"
  expect reasons_for("", ["a@x.test,\"Ann\r\nBcc: e@x.test\",pen"]) == [:unsafe_subject]
  expect reasons_for("", ["\"a@x.test\r\nBcc: e@x.test\",Ann,pen"]) == [:invalid_address]
}

test "rows with no address aren't compared with each other" {
  expect reasons_for("", [",Ann,pen", ",Bob,ink"]) == [:no_address]
}
