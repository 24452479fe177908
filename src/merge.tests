// Compares whole merges with a slow model that's written from the rules, on generated tables.
import csv
import io
import system { FakeDisk }
import ./mime { Mime }

// Few values, so that rows often share a recipient or a file. `person` is who the cell stands for.
table Email  | cell: Str                     | person: Str | is_valid: Bool {
  ann        | "ann@x.test"                  | "ann"       | true
  ann_again  | " ANN@x.test"                 | "ann"       | true
  bob        | "bob@x.test"                  | "bob"       | true
  joann      | "joann@x.test"                | "joann"     | true
  blank      | ""                            | "nobody"    | false
  with_a_bcc | "ann@x.test\nBcc: eve@x.test" | "mallory"   | false
}

table Topic    | cell: Str {
  orders       | "orders"
  encoded_word | "=?utf-8?q?=0ABcc:_eve@x.test?="
  with_a_bcc   | "orders\nBcc: eve@x.test"
  blank        | ""
}

table File | cell: Str {
  no_file  | ""
  first    | "1"
  second   | "10"
  third    | "100"
  absent   | "2"
}

data Order { email: Email, file: File, slip: Slip? }
type Slip = topic(Topic) | no_item

fn Order.topic(self) -> Topic {
  if @slip is some(:topic(topic)) { topic } else { :orders }
}

const source = [
  "From: shop@x.test",
  `To: {{email}}`,
  `Subject: {{topic}}`,
  `Attach: {{#if file}}{{file}}.pdf{{/if}}`,
  "",
  `{{#each}}{{item}};{{/each}}`,
].join("\n")

fn job_for(orders: [Order]) -> Job {
  var writer = csv.Writer.for_programs(',')
  writer.write_row(["email", "topic", "item", "file"])
  for i, order in orders {
    item = if order.slip is some(:no_item) { "" } else { "item {i}" }
    writer.write_row([order.email.cell, order.topic().cell, item, order.file.cell])
  }

  io.make_folders("files")
  for name in ["1", "10", "100"] { io.save("files/{name}.pdf", "contents of {name}") }
  input = Sheet.parse(writer.take_text())
  template = Template.parse(source, input.column_names)
  Job { template, input, folder: AttachmentFolder.open("files", "orders.csv") }
}

fn should_be_drafted(person: Str, orders: [Order]) -> Bool {
  own = orders.filter(order => order.email.person == person)
  others = orders.filter(order => order.email.person != person)
  own.all(order => {
    is_file_fine = order.file is :no_file
      or (order.file is not :absent and others.all(other => other.file != order.file))
    order.email.is_valid
      and is_file_fine
      and order.slip is not some(:no_item)
      and order.topic() is :orders | :encoded_word
      and order.topic() == own[0].topic()
  })
}

fn check_draft(bytes: [u8], person: Str, orders: [Order]) {
  var body = "", files = List<Text>()
  for i, order in orders {
    if order.email.person != person { continue }
    body.add("item {i};")
    if order.file is not :no_file { files.push_unique("contents of {order.file.cell}") }
  }

  parsed = Mime.parse(bytes)
  contents = parsed.parts.map(part => part.contents.utf8_lossy()).filter(text => text != "")
  expect contents == ["{body}\r\n"] + files
  expect parsed.addressees.map(to => to.address.lower_ascii()) == ["{person}@x.test"]
  expect not bytes.contains("\nBcc")
}

test "a merge matches the model" (orders: List<Order>)
    with Fs, Disk, FileInfo, FileControl = FakeDisk.new() {
  var saved = Map<Text, List<u8>>()
  report = merge(job_for(orders), (name, draft) => {
    expect not saved.has(name)
    saved[name] = draft.bytes
  })

  expect report.row_lines.size == orders.size
  var drafted = Set<Text>()
  for i, line in report.row_lines {
    person = orders[i].email.person
    expect line.number == i + 2
    expect (line.draft is not none) == should_be_drafted(person, orders)
    name = line.draft else continue
    check_draft(saved[name], person, orders)
    drafted.add(person)
  }

  expect saved.size == drafted.size
}

test "a draft that fails its rereading isn't saved"
    with Fs, Disk, FileInfo, FileControl = FakeDisk.new() {
  orders = [
    Order { email: :ann, file: :first, slip: none },
    Order { email: :bob, file: :second, slip: none },
  ]
  Mime.write.answer_next(copy "To: bob@x.test\r\n\r\nitem 0;".bytes)
  var saved = List<Text>()
  report = merge(job_for(orders), (name, _) => saved.push(name))
  expect saved == ["0003-bob@x.test.eml"]
  expect report.held_back_csv().contains("the draft failed its rereading")
}
