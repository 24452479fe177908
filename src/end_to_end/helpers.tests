// What the tests of the whole command share: its inputs, its results and what it saved.
import server/scenarios { CommandResult, read_file, read_file_bytes, write_file }
import ../mime { Mime }
import ../main { with_tool }

pub const orders = """
  email,name,item
  ann@x.test,Ann,pen
  bob@x.test,Bob,ink
  ann@x.test,Ann,pad

  """

const item_list: List<Text> = [`{{#each}}`, `- {{item}}`, `{{/each}}`]

pub const listed_email = `{{customer.email}}`

pub const with_list = "orders note out --key no --customers list"

// A template. `attach` and `attach_shared` have a value for each such line, and `body` has lines.
pub fn note(
  sender: Str = "Shop <s@x.test>",
  to: Str = `{{email}}`,
  subject: Str = "Orders",
  attach: [Text] = [],
  attach_shared: [Text] = [],
  body: [Text] = item_list,
) -> Text {
  var lines: List<Text> = ["From: {sender}", "To: {to}", "Subject: {subject}"]
  for name in attach { lines.push("Attach: {name}") }
  for name in attach_shared { lines.push("Attach-Shared: {name}") }
  "{lines.join("\n")}\n\n{body.join("\n")}\n"
}

pub fn write_tables(rows: Str, list: Str) {
  write_file("orders", rows)
  write_file("list", list)
}

pub fn write_attachments(names: [Str]) {
  for name in names { write_file("files/{name}", "about {name}") }
}

// Adds a template named "attach", and a file for each item in `orders`.
pub fn with_attachments(scene: fn()) {
  with_tool(() => {
    write_file("attach", note(attach: [`{{item}}`], attach_shared: ["terms"]))
    write_attachments(["pen", "ink", "pad", "terms"])
    scene()
  })
}

pub fn none_held(summary: Str) -> CommandResult { CommandResult { stdout: "{summary}\n" } }

pub fn some_held(summary: Str) -> CommandResult {
  CommandResult { exit_code: 1, stdout: "{summary}\n" }
}

pub fn refusal(message: Str) -> CommandResult {
  CommandResult { exit_code: 2, stderr: "mailmerge: {message}\n" }
}

// The lines of a list, after its heading. No cell in these tests has a comma, so quotes are
// dropped.
pub fn listed(path: Str) -> List<Text> {
  text = read_file(path) else panic("there's no {path}")
  text.replace("\"", "").lines()[1..].map(line => "{line}")
}

// A draft's text. If there are attachments, that's the first of its parts.
pub fn body_of(path: Str) -> Text? {
  draft = try read_file(path)
  part = draft.split_text("\r\n--=_next_part").get(1) else draft
  (try part.cut_text("\r\n\r\n").1).replace("\r\n", "\n")
}

pub fn attached(path: Str) -> List<Text> {
  parts = Mime.parse(read_file_bytes(path) else panic("there's no {path}")).parts
  parts.filter_map(part => part.file_name.map(name => "{name}: {part.contents.utf8_lossy()}"))
}
