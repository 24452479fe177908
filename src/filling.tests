import ./sections
import ./sheet { Sheet }

// Returns the filled text, or else the reasons in brackets. Each row is a name, an item and a note.
fn filled(template: Str, rows: [Str]) -> Text {
  input = Sheet.parse("name,item,note\n{rows.join("\n")}")
  var all_rows = AllRows(input.rows), reasons = List<Reason>()
  nodes = sections.parse_header(template, 1, input.columns())
  text = fill(nodes, input.rows, edit all_rows, edit reasons)
  if reasons.is_empty() { text } else { reasons.map(reason => "[{reason.explanation()}]").join("") }
}

test "a section is repeated for each row, in order" {
  expect filled(`{{name}}:{{#each}} {{item}}{{/each}}`, ["Ann,pen,", "Ann,ink,"]) == "Ann: pen ink"
}

test "every missing value is reported" {
  expect filled(`{{name}}{{#each}}{{item}}{{/each}}`, ["Ann,,", ",ink,", "Ann, ,"])
    == `[row 3 has no value for "name"][row 2 has no value for "item"][row 4 has no value for "item"]`
}

test "a value that's used once has to be the same in every row" {
  expect filled(`{{name}}`, ["Ann,pen,", "Ann,ink,", "Bob,ink,"])
    == `[rows 2 and 4 disagree about "name"]`
}

test "a condition makes a value optional" {
  template = `{{#each}}{{item}}{{#if note}} ({{note}}){{else}} -{{/if}};{{/each}}`
  expect filled(template, ["Ann,pen,red", "Ann,ink,"]) == "pen (red);ink -;"
}

test "a value is only required in the branch that's taken" {
  template = `{{#if note = gift}}{{item}}{{else}}{{name}}{{/if}}`
  expect filled(template, [",pen,gift"]) == "pen"
  expect filled(template, [",pen,gifts"]) == `[row 2 has no value for "name"]`
}

test "a comparison ignores capitals" {
  expect filled(`{{#if note = überfällig}}late{{/if}}`, ["Ann,pen,ÜBERFÄLLIG"]) == "late"
}

test "a word such as or is part of the text that's compared" {
  template = `{{#if note = late or overdue}}!{{else}}.{{/if}}`
  expect filled(template, ["Ann,pen,late"]) == "."
  expect filled(template, ["Ann,pen,Late or overdue"]) == "!"
}

test "#if needs the rows to agree, and #any needs just one" {
  rows = ["Ann,pen,", "Ann,ink,late"]
  expect filled(`{{#if note = late}}!{{/if}}`, rows) == `[rows 2 and 3 disagree about "note"]`
  expect filled(`{{#any note = late}}!{{else}}.{{/any}}`, rows) == "!"

  unmet = `{{#any note = lost}}!{{else}}.{{/any}}`
  expect filled(unmet, ["Ann,pen,sent", "Ann,ink,late"]) == "."
  expect filled(unmet, rows) == `[row 2 has no value for "note"]`
}

// An #if or an #any section.
fn section(keyword: Str, condition: Str, contents: Str) -> Text {
  `{{#` + "{keyword} {condition}" + `}}` + contents + `{{/` + keyword + `}}`
}

test "each blank cell that would choose an else part is reported" {
  template = section(each("if", "any"), "note = late", `!{{else}}{{item}}`)
  expect filled(template, ["Ann,pen,", "Ann,,sent", "Ann,pen,\u{200b}"])
    == `[row 2 has no value for "note"][row 4 has no value for "note"][row 3 has no value for "item"]`
}

test "a blank just doesn't match if the else part is absent or empty, or there's no =" {
  (keyword, rows) = (each("if", "any"), ["Ann,pen,"])
  expect filled(section(keyword, "note = late", each("!", `!{{else}}`)), rows) == ""
  expect filled(section(keyword, "note", `!{{else}}.`), rows) == "."
}

test "a blank passes a comparison with nothing" {
  expect filled(section(each("if", "any"), "note =", `!{{else}}.`), ["Ann,pen,"]) == "!"
}

test "an else part isn't empty if it has a space, or a section that says nothing" {
  contents = `!{{else}}` + each(" ", `{{#if note = lost}}?{{/if}}`)
  expect filled(section(each("if", "any"), "note = late", contents), ["Ann,pen,"])
    == `[row 2 has no value for "note"]`
}

test "a mistyped value takes the else part" {
  template = section(each("if", "any"), "note = late", `!{{else}}.`)
  expect filled(template, ["Ann,pen,{each("ltae", "late\u{200b}")}"]) == "."
}

test "what a comparison with an else part says is true, whatever the blank cells should have been" {
  rest = each("fine", section(each("if", "any"), "note = lost", `lost{{else}}fine`))
  choice = section(each("if", "any"), "note = late", `late{{else}}` + rest)
  template = each(choice, `{{#each}}` + choice + `;{{/each}}`)
  notes: List<Text> = ["", "late", "lost", "sent"]
  for a in notes {
    for b in notes {
      text = filled(template, ["Ann,pen,{a}", "Ann,ink,{b}"])
      if text.contains("has no value") { expect a == "" or b == "" }
      if text.starts_with("[") { continue }

      for meant in notes {
        (true_a, true_b) = (if a == "" { meant } else { a }, if b == "" { meant } else { b })
        expect filled(template, ["Ann,pen,{true_a}", "Ann,ink,{true_b}"]) == text
      }
    }
  }
}

test "a tag in a cell is just text" {
  expect filled(`{{name}}`, [`{{note}},pen,secret`]) == `{{note}}`
}
