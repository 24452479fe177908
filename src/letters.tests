import ./columns { columns_of }
import ./rows { Listing }
import ./sheet { Sheet }

// Each row is an address, a name and an item.
fn letter(body: Str, rows: [Str], more_headers: [Str] = []) -> Letter {
  input = Sheet.parse("email,name,item\n{rows.join("\n")}", ["email", "name", "item"])
  head = ["From: shop@x.test", `To: {{email}}`, `Subject: For {{name}}`].join("\n")
  compose(
    Template.parse(
      "{head}\n{more_headers.map(line => "{line}\n").join("")}\n{body}",
      input.columns(),
    ),
    input.rows,
  )
}

fn reasons_for(body: Str, rows: [Str], more_headers: [Str] = []) -> List<Reason> {
  _ = letter(body, rows, more_headers) catch Held(held) { return held.reasons }
  []
}

test "a letter goes to the address as its first row spells it" {
  expect letter(`{{#each}}{{item}};{{/each}}`, ["Ann@x.test,Ann,pen", "ann@x.test,Ann,ink"])
    == Letter { to: "Ann@x.test", subject: "For Ann", body: "pen;ink;\n", file_names: [] }
}

test "even an empty body ends its line" { expect letter("", ["a@x.test,Ann,"]).body == "\n" }

test "a value that's missing in several places is reported once" {
  expect reasons_for(`{{name}} {{item}} {{name}}`, ["a@x.test,,"])
    == [:missing_value(2, "name"), :missing_value(2, "item")]
}

test "a line break in a cell is fine in the body, but not in a header" {
  expect letter(`{{item}}`, ["a@x.test,Ann,\"pen\r\nBcc: e@x.test\""]).body
    == "pen\nBcc: e@x.test\n"
  expect reasons_for("", ["a@x.test,\"Ann\r\nBcc: e@x.test\",pen"]) == [:unsafe_subject]
  expect reasons_for("", ["\"a@x.test\r\nBcc: e@x.test\",Ann,pen"]) == [:invalid_address]
}

test "rows with no address aren't compared with each other" {
  expect reasons_for("", [",Ann,pen", ",Bob,ink"]) == [:no_address]
}

test "each row names its files, and each file is listed once" {
  lines = [
    `Attach-Shared: {{#if item = ink}}safety.pdf{{/if}}`,
    `Attach: {{name}}.pdf`,
    `Attach: {{#if item}} {{item}}.pdf {{/if}}`,
  ]
  expect letter("", ["a@x.test,Ann,pen", "a@x.test,Ann,", "a@x.test,Ann,ink"], lines).file_names
    == ["Ann.pdf", "pen.pdf", "ink.pdf", "safety.pdf"]
}

test "a file's name needs its values, and can't add a header" {
  lines = [`Attach: {{item}}.pdf`]
  expect reasons_for("", ["a@x.test,Ann,"], lines) == [:missing_value(2, "item")]
  expect reasons_for("", ["a@x.test,Ann,\"a\nBcc: e@x.test\""], lines) == [:unsafe_file_name(2)]
}

test "#any looks at all of the recipient's rows, even where one row is being filled in" {
  rows = ["a@x.test,Ann,pen", "a@x.test,Ann,ink"]
  choice = `{{#any item = ink}}hazard{{else}}harmless{{/any}}`
  expect letter("", rows, ["Attach-Shared: {choice}.pdf"]).file_names == ["hazard.pdf"]
  expect letter("", rows, [`Attach: {{name}}-` + choice]).file_names == ["Ann-hazard"]
  expect letter(`{{#each}}` + choice + `;{{/each}}`, rows).body == "hazard;hazard;\n"
}

test "wherever a comparison stands, each blank that would choose its else part is reported once" {
  rows = ["a@x.test,Ann,", "a@x.test,Ann,pen", "a@x.test,Ann,"]
  choice = each(`{{#if item = ink}}a{{else}}b{{/if}}`, `{{#any item = ink}}a{{else}}b{{/any}}`)
  ending = each(
    choice,
    "\n\n{choice}",
    "\n\n" + `{{#each}}` + choice + `{{/each}}`,
    "\nAttach: {choice}" + `{{name}}`,
    "\nAttach-Shared: {choice}",
  )
  input = Sheet.parse("email,name,item\n{rows.join("\n")}")
  source = ["From: shop@x.test", `To: {{email}}`, "Subject: Hi {ending}"].join("\n")
  _ = compose(Template.parse(source, input.columns()), input.rows) catch Held(held) {
    expect held.reasons == [:missing_value(2, "item"), :missing_value(4, "item")]
    return
  }

  panic("the letter wasn't held back")
}

test "a cell that has only a control character is a missing value" {
  expect reasons_for(`{{item}}`, ["a@x.test,Ann,\u{0}"]) == [:missing_value(2, "item")]
}

// Two orders of a customer whose address, name and level are in row 5 of the customer list.
fn listed_letter(ending: Str, cells: [Text]) -> Letter {
  input = Sheet.parse("no,name\nC1,pen\nC1,ink")
  listing = Frozen.of(Listing { number: 5, cells })
  columns = input.columns() + columns_of(["email", "name", "level"], is_listed: true)
  source = ["From: shop@x.test", `To: {{customer.email}}`, "Subject: Hi{ending}"].join("\n")
  compose(Template.parse(source, columns), input.rows.map(row => row.joined(listing)))
}

test "the list's cells fill in the address, values, conditions and files' names" {
  ending = [
    ` {{customer.name}}`,
    `Attach: {{customer.name}}-{{name}}`,
    `Attach-Shared: {{#any customer.level = gold}}offer{{/any}}`,
    "",
    `{{#each}}{{name}}{{#if customer.level}}!{{/if}}{{/each}}`,
  ]
  expect listed_letter(ending.join("\n"), ["ann@x.test", "Ann", "gold"]) == Letter {
    to: "ann@x.test",
    subject: "Hi Ann",
    body: "pen!ink!\n",
    file_names: ["Ann-pen", "Ann-ink", "offer"],
  }
}

test "a value that's missing from the list is reported once, by its row there" {
  ending = each(
    `{{customer.name}}`,
    `{{#each}}{{customer.name}}{{/each}}`,
    `{{#if customer.name = Ann}}a{{else}}b{{/if}}`,
    `{{#any customer.name = Ann}}a{{else}}b{{/any}}`,
    "\nAttach: " + `{{customer.name}}`,
  )
  _ = listed_letter(ending, ["ann@x.test", "", ""]) catch Held(held) {
    expect held.reasons.map(reason => reason.explanation())
      == [`row 5 of the customer list has no value for "name"`]
    return
  }

  panic("the letter wasn't held back")
}
