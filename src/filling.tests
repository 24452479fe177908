import ./sections
import ./sheet { Sheet }

// Returns the filled text, or else the reasons in brackets. Each row is a name, an item and a note.
fn filled(template: Str, rows: [Str]) -> Text {
  input = Sheet.parse("name,item,note\n{rows.join("\n")}")
  var all_rows = AllRows(input.rows), reasons = List<Reason>()
  nodes = sections.parse_header(template, 1, input.column_names)
  text = fill(nodes, input.rows, edit all_rows, edit reasons)
  if reasons.is_empty() { text } else { reasons.map(reason => "[{reason.explanation()}]").join("") }
}

test "a section is repeated for each row, in order" {
  expect filled(`{{name}}:{{#each}} {{item}}{{/each}}`, ["Ann,pen,", "Ann,ink,"]) == "Ann: pen ink"
}

test "every missing value is reported" {
  expect filled(`{{name}}{{#each}}{{item}}{{/each}}`, ["Ann,,", ",ink,", "Ann, ,"])
    == `[row 3 has no value for "name"][row 2 has no value for "item"][row 4 has no value for "item"]`
}

test "a value that's used once has to be the same in every row" {
  expect filled(`{{name}}`, ["Ann,pen,", "Ann,ink,", "Bob,ink,"])
    == `[rows 2 and 4 disagree about "name"]`
}

test "a condition makes a value optional" {
  template = `{{#each}}{{item}}{{#if note}} ({{note}}){{else}} -{{/if}};{{/each}}`
  expect filled(template, ["Ann,pen,red", "Ann,ink,"]) == "pen (red);ink -;"
}

test "a value is only required in the branch that's taken" {
  template = `{{#if note = gift}}{{item}}{{else}}{{name}}{{/if}}`
  expect filled(template, [",pen,gift"]) == "pen"
  expect filled(template, [",pen,gifts"]) == `[row 2 has no value for "name"]`
}

test "a comparison ignores capitals" {
  expect filled(`{{#if note = überfällig}}late{{/if}}`, ["Ann,pen,ÜBERFÄLLIG"]) == "late"
}

test "#if needs the rows to agree, and #any needs just one" {
  rows = ["Ann,pen,", "Ann,ink,late"]
  expect filled(`{{#if note = late}}!{{/if}}`, rows) == `[rows 2 and 3 disagree about "note"]`
  expect filled(`{{#any note = late}}!{{else}}.{{/any}}`, rows) == "!"
  expect filled(`{{#any note = lost}}!{{else}}.{{/any}}`, rows) == "."
}

test "what a comparison with an else part says is true, whatever the blank cells should have been" {
  sections_of: List<(Text, Text)> = [(`{{#if`, `{{/if}}`), (`{{#any`, `{{/any}}`)]
  ((outer, outer_end), (inner, inner_end)) = (each(sections_of), each(sections_of))
  rest = each("fine", inner + ` note = lost}}lost{{else}}fine` + inner_end)
  choice = outer + ` note = late}}late{{else}}` + rest + outer_end
  template = each(choice, `{{#each}}` + choice + `;{{/each}}`)
  notes: List<Text> = ["", "late", "lost", "sent"]
  for a in notes {
    for b in notes {
      text = filled(template, ["Ann,pen,{a}", "Ann,ink,{b}"])
      if text.contains("has no value") { expect a == "" or b == "" }
      if text.starts_with("[") { continue }

      for meant in notes {
        (true_a, true_b) = (if a == "" { meant } else { a }, if b == "" { meant } else { b })
        expect filled(template, ["Ann,pen,{true_a}", "Ann,ink,{true_b}"]) == text
      }
    }
  }
}

test "a tag in a cell is just text" {
  expect filled(`{{name}}`, [`{{note}},pen,secret`]) == `{{note}}`
}
