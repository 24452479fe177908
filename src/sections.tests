import ./columns { columns_of }
import ./conditions { BadCondition }

const known = columns_of(["name", "order no", "twice", "twice"])
const name = Column { name: "name", index: 0 }
const order = Column { name: "order no", index: 1 }

fn parse(text: Str) -> List<Node> { parse_body(text.lines(), 1, known) }

test "values and text alternate" {
  expect parse(`Hi {{ name }}!`) == [:text("Hi "), :value(name), :text("!"), :text("\n")]
}

test "four braces stand for two" {
  expect parse_header(`{{{{name}}`, 1, known) == [:text(`{{`), :text(`name}}`)]
}

test "sections nest" {
  text = `{{#each}}{{#if order no = 7}}a{{else}}b{{/if}}{{/each}}{{#any name}}c{{/any}}`
  expect parse_header(text, 1, known) == [
    :each_row([
      :if_all(Condition { column: order, folded_value: "7" }, [:text("a")], [:text("b")]),
    ]),
    :if_any(Condition { column: name, folded_value: none }, [:text("c")], []),
  ]
}

test "a line of section tags disappears, but a blank line stays" {
  expect parse_body([` {{#each}} `, "", `{{/each}}`], 1, known) == [:each_row([:text("\n")])]
}

fn mistake(lines: [Str]) -> Text {
  _ = parse_body(lines, 1, known) catch e { return "{e.line}: {e.message}" }
  "no mistake"
}

test "each mistake is reported with its line" {
  expect mistake(["", `{{nmae}}`]) == `2: the table has no column named "nmae"`
  expect mistake([`{{#if nmae}}{{/if}}`]) == `1: the table has no column named "nmae"`
  expect mistake([`{{twice}}`]) == `1: the table has more than one column named "twice"`
  expect mistake([`{{name`, `}}`]) == `1: a {{ has no }} on its line`
  expect mistake([`{{#each}}`, "a"]) == "1: expected /each, to close the #each on line 1"
  expect mistake([`{{#if name}}`, `{{/each}}`]) == "2: expected /if, to close the #if on line 1"
  expect mistake([`{{#each}}`, `{{else}}`]) == "2: expected /each, to close the #each on line 1"
  expect mistake([`{{/if}}`]) == "1: this tag is outside any section"
  expect mistake([`{{#each}}{{#if name}}{{#each}}`]) == "1: #each can't be inside another #each"
  expect mistake([`{{#if}}`]) == "1: a section starts with #each, #if COLUMN or #any COLUMN"
  expect mistake([`{{#if name == Ann}}`])
    == "1: a condition makes just one comparison, so it can have only one ="
  expect mistake([`{{#if name = "Ann"}}`])
    == "1: write a comparison with one = and no quotes or tags, as in #if status = late"
}

test "a comparison with curly quotes or another tag is refused, since it would match no cell" {
  wanted = each("“Ann”", "‘Ann’", "„Ann“", "«Ann»", "'Ann'", `{{order no}}`)
  expect mistake([`{{#if name = ` + wanted + `}}{{/if}}`])
    .starts_with("1: write a comparison with one =")
}

table Piece   | text: Str {
  open_each   | `{{#each}}`
  close_each  | `{{/each}}`
  open_if     | `{{#if name}}`
  otherwise   | `{{else}}`
  close_if    | `{{/if}}`
  value       | `{{name}}`
  open_brace  | `{`
  close_brace | `}`
  accent      | "é"
  line_break  | "\n"
}

test "any mix of tags is parsed or refused" (pieces: List<Piece>) {
  text = pieces.map(piece => piece.text).join("")
  _ = parse(text) catch e { expect 1 <= e.line <= text.lines().size }
}

test "a plain name is the table's, and the list's columns start with customer and a dot" {
  both = columns_of(["name", "customer.ref", "customer.town"])
    + columns_of(["town", "name", "email"], is_listed: true)
  expect parse_header(`{{name}}{{customer.name}}{{customer.ref}}`, 1, both) == [
    :value(name),
    :value(Column { name: "name", index: 1, is_listed: true }),
    :value(Column { name: "customer.ref", index: 1 }),
  ]
  expect parse_header(`{{email}}`, 1, both) fails TemplateError { .. }
  expect parse_header(`{{customer.town}}`, 1, both) fails TemplateError {
    line: 1,
    message: `the table has more than one column named "customer.town"`,
  }
}

test "a condition by itself is read, or refused, just as it is after #if" {
  with_unnamed = columns_of(["name", "order no", "twice", "twice", ""])
  test = each("name", " order no\u{a0}", "Name", "twice", "", " ", "name\n", `{{name}}`)
    + each("", "=", "=Ann", " = a = b ", "==Ann", "='Ann'", `={{name}}`, "=a\nb", "=a\tb")
  text = `{{#if ` + test + `}}{{/if}}`
  nodes = parse_body(text.lines(), 1, with_unnamed) catch _ {
    expect Condition.parse(test, with_unnamed) fails BadCondition { .. }
    return
  }

  expect nodes == [:if_all(Condition.parse(test, with_unnamed), [], [])]
}
