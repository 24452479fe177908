import ./columns { columns_of }

const known = columns_of(["name", "email"])

const good: List<Text> = [
  "From: Acme <shop@x.test>",
  `to: {{email}}`,
  "SUBJECT: Re: hi",
  "",
  "Hello",
]

test "a template has headers and a body, with any line endings" {
  text = "{each("", "\u{feff}")}{good.join(each("\n", "\r\n", "\r"))}"
  expect Template.parse(text, known) == Template {
    sender: Mailbox { name: "Acme", address: "shop@x.test" },
    address_column: Column { name: "email", index: 1 },
    subject: [:text("Re: hi")],
    body: [:text("Hello"), :text("\n")],
  }
}

test "the header lines can come in any order" {
  headers: List<Text> = [good[0], good[1], good[2], `Attach: {{name}}`, "Attach-Shared: terms"]
  var moved = copy headers
  moved.swap(each(0..5), each(0..5))
  expect Template.parse(moved.join("\n"), known) == Template.parse(headers.join("\n"), known)
}

// Returns what's wrong with the good template once this line of it is replaced.
fn mistake(line: Int, replacement: Str) -> Text {
  var lines = copy good
  lines[line - 1] = replacement
  _ = Template.parse(lines.join("\n"), known) catch e { return "{e.line}: {e.message}" }
  "no mistake"
}

test "only the known headers are allowed" {
  expect mistake(4, each("Bcc: boss@x.test", "Dear Ann,", "Subject"))
    == "4: expected one of From: To: Subject: Attach: Attach-Shared: or a blank line before the body"
}

test "each header is there once" {
  expect mistake(3, "") == "1: there's no Subject: line"
  expect mistake(4, `To: {{name}}` + "\n") == "4: there can be only one To: line"
  expect Template.parse("", known) fails TemplateError { line: 1, .. }
}

test "the sender is fixed, and the addressee is a column" {
  expect mistake(1, each("From: Acme", `From: {{email}}`, `From: {{name}} <shop@x.test>`))
    == "1: From: has to be one fixed address, as in Acme <orders@example.com>"
  expect mistake(2, each("To: ann@x.test", `To: {{email}}, boss@x.test`, "To:"))
    == `2: To: has to be one column, as in {{email}}`
}

test "a mistake in a tag has its line in the file" {
  expect mistake(3, `Subject: {{x}}`) == `3: the table has no column named "x"`
  expect mistake(5, `{{x}}`) == `5: the table has no column named "x"`
  expect mistake(3, "Subject: a\tb") == "3: a header can't have a tab or a control character"
}

test "a recipient's own file is named by a cell, and a shared one isn't" {
  expect mistake(4, each("Attach: terms.pdf", `Attach: {{#if name}}terms.pdf{{/if}}`) + "\n")
    .starts_with("4: Attach: needs a column")
  expect mistake(4, `Attach-Shared: {{#each}}{{#if name}}a{{else}}{{name}}{{/if}}{{/each}}` + "\n")
    .starts_with("4: Attach-Shared: can't have a column")
}

test "an Attach line can go at most 256 ways" {
  condition = `{{#if name}}{{name}}{{/if}}`
  expect mistake(4, "Attach: {condition.repeat(8)}\n") == "no mistake"
  expect mistake(4, "Attach: {condition.repeat(each(9, 2000))}\n")
    .starts_with("4: Attach: has too many conditions")

  chain = `{{#if name = a}}{{name}}{{else}}`.repeat(20) + `{{/if}}`.repeat(20)
  expect mistake(4, "Attach: {chain}\n") == "no mistake"
}

// Each place that can have a section, which SECTION stands for.
const places: List<(Int, Text)> = [
  (3, "Subject: SECTION"),
  (4, `Attach: {{name}}SECTION` + "\n"),
  (4, "Attach-Shared: SECTION\n"),
  (5, "SECTION"),
  (5, `{{#each}}SECTION{{/each}}`),
  (5, `{{#if name}}SECTION{{/if}}`),
  (5, `{{#any name}}{{else}}SECTION{{/any}}`),
]

table Word | text: Str | has_equals: Bool {
  column   | "email"   | false
  value    | "late"    | false
  space    | " "       | false
  or_word  | " or "    | false
  and_word | " and "   | false
  comma    | ","       | false
  equals   | "="       | true
  differs  | " != "    | true
  double   | " == "    | true
}

type Words = List<Word> where it.size <= 6

test "in any part of a template, a comparison is accepted exactly when it has no second =" (
  words: Words,
) {
  condition = "name = {words.map(word => word.text).join("")}"
  is_single = words.all(word => not word.has_equals)
  for (line, place) in places {
    for keyword in ["if", "any"] {
      section = `{{#` + "{keyword} {condition}" + `}}a{{/` + keyword + `}}`
      expect mistake(line, place.replace("SECTION", section))
        == if is_single {
          "no mistake"
        } else {
          "{line}: a condition makes just one comparison, so it can have only one ="
        }
    }
  }
}
