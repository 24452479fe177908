// Compares whole merges with a slow model that's written from the rules, on generated tables.
import csv
import io
import system { FakeDisk }
import ./mime { Mime }

// Few values, so that rows often share a recipient or a file. `person` is who the cell stands for.
table Email  | cell: Str                     | person: Str | is_valid: Bool {
  ann        | "ann@x.test"                  | "ann"       | true
  ann_again  | " ANN@x.test"                 | "ann"       | true
  bob        | "bob@x.test"                  | "bob"       | true
  joann      | "joann@x.test"                | "joann"     | true
  blank      | ""                            | "nobody"    | false
  with_a_bcc | "ann@x.test\nBcc: eve@x.test" | "mallory"   | false
}

table Topic    | cell: Str {
  orders       | "orders"
  encoded_word | "=?utf-8?q?=0ABcc:_eve@x.test?="
  with_a_bcc   | "orders\nBcc: eve@x.test"
  blank        | ""
}

type Slip =
  | topic(Topic)
  | no_item
  | no_status
  | no_file
  | absent_file
  | file_of_first_row
  | late
  | late_with_file_of_first_row

data Order { email: Email, slip: Slip? }

fn Order.topic(self) -> Topic {
  if @slip is some(:topic(topic)) { topic } else { :orders }
}

// The file that this order names, as the table's row `i`.
fn Order.file(self, i: Int) -> Text {
  match @slip {
    some(:no_file) => ""
    some(:absent_file) => "absent"
    some(:file_of_first_row | :late_with_file_of_first_row) => "0"
    else => "{i}"
  }
}

// A late order's file isn't sent, but it's still that customer's.
fn Order.is_late(self) -> Bool { @slip is some(:late | :late_with_file_of_first_row) }

fn Order.status(self) -> Text {
  if @slip is some(:no_status) { "" } else if @is_late() { "late" } else { "shipped" }
}

fn has_status(person: Str, status: Str, orders: [Order]) -> Bool {
  orders.any(order => order.email.person == person and order.status() == status)
}

fn Order.sends_file(self, i: Int) -> Bool { @file(i) != "" and @status() == "shipped" }

type Emails = List<Email> where it.size <= 9
type Slips = List<(u8, Slip)> where it.size <= 4

// A sound table with a few slips in it has both drafts and held recipients, which a wholly random
// one seldom does.
fn orders_with(emails: [Email], slips: [(u8, Slip)]) -> List<Order> {
  var orders =
    ([Email.ann, Email.bob, Email.ann_again] + emails).map(email => Order { email, slip: none })
  for (at, slip) in slips { orders[Int(at) % orders.size].slip = slip }
  orders
}

const source = [
  "From: shop@x.test",
  `To: {{email}}`,
  `Subject: {{topic}}`,
  `Attach: {{#if status = shipped}}{{#if file}}{{file}}.pdf{{/if}}{{/if}}`,
  "",
  `{{#each}}{{item}};{{/each}}{{#any status = late}}sorry{{else}}all is well{{/any}}`,
].join("\n")

fn job_for(orders: [Order]) -> Job {
  var writer = csv.Writer.for_programs(',')
  writer.write_row(["email", "topic", "item", "file", "status"])
  for i, order in orders {
    item = if order.slip is some(:no_item) { "" } else { "item {i}" }
    writer.write_row([order.email.cell, order.topic().cell, item, order.file(i), order.status()])
  }

  io.make_folders("files")
  for name in 0..orders.size { io.save("files/{name}.pdf", "contents of {name}") }
  input = Sheet.parse(writer.take_text(), multiline: ["email", "topic"])
  template = Template.parse(source, input.columns())
  grouping = Grouping.by_address(template.address_column)
  Job { template, input, grouping, folder: AttachmentFolder.open("files", "orders.csv") }
}

fn should_be_drafted(person: Str, orders: [Order]) -> Bool {
  if has_status(person, "", orders) and not has_status(person, "late", orders) { return false }
  for i, order in orders {
    if order.email.person != person { continue }
    if not order.email.is_valid or order.slip is some(:no_item | :absent_file) { return false }
    if order.topic() is :with_a_bcc | :blank { return false }
    for j, other in orders {
      is_own = other.email.person == person
      if is_own and other.topic() != order.topic() { return false }
      if not is_own and order.sends_file(i) and other.file(j) == order.file(i) { return false }
    }
  }

  true
}

fn check_draft(bytes: [u8], person: Str, orders: [Order]) {
  var body = "", files = List<Text>()
  for i, order in orders {
    if order.email.person != person { continue }
    body.add("item {i};")
    if order.sends_file(i) { files.push_unique("contents of {order.file(i)}") }
  }

  body.add(if has_status(person, "late", orders) { "sorry" } else { "all is well" })
  parsed = Mime.parse(bytes)
  contents = parsed.parts.map(part => part.contents.utf8_lossy()).filter(text => text != "")
  expect contents == ["{body}\r\n"] + files
  expect parsed.addressees.map(to => to.address.lower_ascii()) == ["{person}@x.test"]
  expect not bytes.contains("\nBcc")
}

// The proofs stop at the report, so this reads the two lists as they're written.
fn check_lists(report: Report, orders: [Order]) {
  var rows = List<List<Text>>(), held = Map<Text, List<Text>>()
  for i, order in orders {
    first = orders.find_where(other => other.email.person == order.email.person) else i
    address = orders[first].email.cell.trim()
    if should_be_drafted(order.email.person, orders) {
      rows.push(["{i + 2}", address, "drafted", "{(first + 2).zero_pad(4)}-{address}.eml"])
    } else {
      rows.push(["{i + 2}", address, "held back", ""])
      held.get_or_insert(address, []).push("{i + 2}")
    }
  }

  expect csv.rows(report.rows_csv(), ',')[1..] == rows
  listed = csv.rows(report.held_back_csv(), ',')[1..]
  expect listed.map(line => (line[0], line[1]))
    == held.map((address, numbers) => (address, numbers.join(" ")))
  expect listed.all(line => line[2] != "")
}

test "a merge matches the model" (emails: Emails, slips: Slips)
    with Fs, Disk, FileInfo, FileControl = FakeDisk.new() {
  set_time_limit(120s)
  orders = orders_with(emails, slips)
  var saved = Map<Text, List<u8>>()
  report = merge(job_for(orders), (name, draft) => {
    expect not saved.has(name)
    saved[name] = draft.bytes
  })

  expect report.row_lines.size == orders.size
  var drafted = Set<Text>()
  for i, line in report.row_lines {
    person = orders[i].email.person
    expect line.number == i + 2
    expect (line.draft is not none) == should_be_drafted(person, orders)
    name = line.draft else continue
    check_draft(saved[name], person, orders)
    drafted.add(person)
  }

  expect saved.size == drafted.size
  check_lists(report, orders)
}

test "a draft that fails its rereading isn't saved"
    with Fs, Disk, FileInfo, FileControl = FakeDisk.new() {
  orders = orders_with([], [])
  Mime.write.answer_next(copy "To: bob@x.test\r\n\r\nitem 0;".bytes)
  var saved = List<Text>()
  report = merge(job_for(orders), (name, _) => saved.push(name))
  expect saved == ["0003-bob@x.test.eml"]
  expect report.held_back_csv().contains("the draft failed its rereading")
}

test "a file that goes missing or can't be read holds back just its recipient"
    with Fs, Disk, FileInfo, FileControl = FakeDisk.new() {
  job = job_for(orders_with([], []))
  is_removed = each(true, false)
  if is_removed { io.remove("files/2.pdf") } else { Fs.denied.push("files/2.pdf") }
  var saved = List<Text>()
  report = merge(job, (name, _) => saved.push(name))
  expect saved == ["0003-bob@x.test.eml"]
  reason = if is_removed { "isn't in the attachments folder" } else { "couldn't read" }
  expect report.held_back_csv().contains(reason)
}
