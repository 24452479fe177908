// Compares whole merges with a slow model that's written from the rules, on generated tables.
import csv
import io
import system { FakeDisk }
import ./mime { Mime }
import ./tables { by_number }

// Few values, so that rows often share a recipient or a file. `person` is who the cell stands for.
table Email  | cell: Str                     | person: Str | is_valid: Bool {
  ann        | "ann@x.test"                  | "ann"       | true
  ann_again  | " ANN@x.test"                 | "ann"       | true
  bob        | "bob@x.test"                  | "bob"       | true
  joann      | "joann@x.test"                | "joann"     | true
  blank      | ""                            | "nobody"    | false
  with_a_bcc | "ann@x.test\nBcc: eve@x.test" | "mallory"   | false
}

table Topic    | cell: Str {
  orders       | "orders"
  encoded_word | "=?utf-8?q?=0ABcc:_eve@x.test?="
  with_a_bcc   | "orders\nBcc: eve@x.test"
  blank        | ""
}

type Slip =
  | topic(Topic)
  | no_item
  | no_status
  | no_file
  | absent_file
  | file_of_first_row
  | late
  | late_with_file_of_first_row

data Order { email: Email, slip: Slip? }

fn Order.topic(self) -> Topic {
  if @slip is some(:topic(topic)) { topic } else { :orders }
}

// The file that this order names, as the table's row `i`.
fn Order.file(self, i: Int) -> Text {
  match @slip {
    some(:no_file) => ""
    some(:absent_file) => "absent"
    some(:file_of_first_row | :late_with_file_of_first_row) => "0"
    else => "{i}"
  }
}

// A late order's file isn't sent, but it's still that customer's.
fn Order.is_late(self) -> Bool { @slip is some(:late | :late_with_file_of_first_row) }

fn Order.status(self) -> Text {
  if @slip is some(:no_status) { "" } else if @is_late() { "late" } else { "shipped" }
}

fn has_status(person: Str, status: Str, orders: [Order]) -> Bool {
  orders.any(order => order.email.person == person and order.status() == status)
}

fn Order.sends_file(self, i: Int) -> Bool { @file(i) != "" and @status() == "shipped" }

type Emails = List<Email> where it.size <= 9
type Slips = List<(u8, Slip)> where it.size <= 4

// A sound table with a few slips in it has both drafts and held recipients, which a wholly random
// one seldom does.
fn orders_with(emails: [Email], slips: [(u8, Slip)]) -> List<Order> {
  var orders =
    ([Email.ann, Email.bob, Email.ann_again] + emails).map(email => Order { email, slip: none })
  for (at, slip) in slips { orders[Int(at) % orders.size].slip = slip }
  orders
}

const source = [
  "From: shop@x.test",
  `To: {{email}}`,
  `Subject: {{topic}}`,
  `Attach: {{#if status = shipped}}{{#if file}}{{file}}.pdf{{/if}}{{/if}}`,
  "",
  `{{#each}}{{item}};{{/each}}{{#any status = late}}sorry{{else}}all is well{{/any}}`,
].join("\n")

// A condition of --only.
table Filter | written: Str {
  late       | "status = LATE"
  has_file   | "file"
  second_row | "item=item 1"
}

type Filters = List<Filter> where 1 <= it.size <= 2

fn is_skipped(person: Str, orders: [Order], filters: [Filter]) -> Bool {
  for i, order in orders {
    if order.email.person != person { continue }
    if filters.has(:late) and order.is_late() { return false }
    if filters.has(:has_file) and order.slip is not some(:no_file) { return false }
    if filters.has(:second_row) and i == 1 and order.slip is not some(:no_item) { return false }
  }

  not filters.is_empty()
}

fn job_for(orders: [Order], filters: [Filter] = []) -> Job {
  var writer = csv.Writer.for_programs(',')
  writer.write_row(["email", "topic", "item", "file", "status"])
  for i, order in orders {
    item = if order.slip is some(:no_item) { "" } else { "item {i}" }
    writer.write_row([order.email.cell, order.topic().cell, item, order.file(i), order.status()])
  }

  io.make_folders("files")
  for name in 0..orders.size { io.save("files/{name}.pdf", "contents of {name}") }
  input = Sheet.parse(writer.take_text(), multiline: ["email", "topic"])
  template = Template.parse(source, input.columns())
  grouping = Grouping.by_address(template.address_column)
  only = filters.map(filter => Condition.parse(filter.written, input.columns()))
  Job { template, input, grouping, folder: AttachmentFolder.open("files", []), only }
}

fn should_be_drafted(person: Str, orders: [Order]) -> Bool {
  if has_status(person, "", orders) and not has_status(person, "late", orders) { return false }
  for i, order in orders {
    if order.email.person != person { continue }
    if not order.email.is_valid or order.slip is some(:no_item | :absent_file) { return false }
    if order.topic() is :with_a_bcc | :blank { return false }
    for j, other in orders {
      is_own = other.email.person == person
      if is_own and other.topic() != order.topic() { return false }
      if not is_own and order.sends_file(i) and other.file(j) == order.file(i) { return false }
    }
  }

  true
}

fn check_draft(bytes: [u8], person: Str, orders: [Order]) {
  var body = "", files = List<Text>()
  for i, order in orders {
    if order.email.person != person { continue }
    body.add("item {i};")
    if order.sends_file(i) { files.push_unique("contents of {order.file(i)}") }
  }

  body.add(if has_status(person, "late", orders) { "sorry" } else { "all is well" })
  parsed = Mime.parse(bytes)
  contents = parsed.parts.map(part => part.contents.utf8_lossy()).filter(text => text != "")
  expect contents == ["{body}\r\n"] + files
  expect parsed.addressees.map(to => to.address.lower_ascii()) == ["{person}@x.test"]
  expect not bytes.contains("\nBcc")
}

// The proofs stop at the report, so this reads the two lists as they're written.
fn check_lists(report: Report, orders: [Order], filters: [Filter]) {
  var rows = List<List<Text>>(), held = Map<Text, List<Text>>()
  for i, order in orders {
    first = orders.find_where(other => other.email.person == order.email.person) else i
    address = orders[first].email.cell.trim()
    if is_skipped(order.email.person, orders, filters) {
      rows.push(["{i + 2}", address, "skipped", ""])
    } else if should_be_drafted(order.email.person, orders) {
      rows.push(["{i + 2}", address, "drafted", "{(first + 2).zero_pad(4)}-{address}.eml"])
    } else {
      rows.push(["{i + 2}", address, "held back", ""])
      held.get_or_insert(address, []).push("{i + 2}")
    }
  }

  expect csv.rows(report.rows_csv(), ',')[1..] == rows
  listed = csv.rows(report.held_back_csv(), ',')[1..]
  expect listed.map(line => (line[0], line[1]))
    == held.map((address, numbers) => (address, numbers.join(" ")))
  expect listed.all(line => line[2] != "")
}

fn check_merge(orders: [Order], filters: [Filter]) {
  var saved = Map<Text, List<u8>>()
  report = merge(job_for(orders, filters), (name, draft) => {
    expect not saved.has(name)
    saved[name] = draft.bytes
  })

  expect report.row_lines.size == orders.size
  var drafted = Set<Text>()
  for i, line in report.row_lines {
    person = orders[i].email.person
    expect line.number == i + 2
    expect (line.draft is not none)
      == (should_be_drafted(person, orders) and not is_skipped(person, orders, filters))
    name = line.draft else continue
    check_draft(saved[name], person, orders)
    drafted.add(person)
  }

  expect saved.size == drafted.size
  check_lists(report, orders, filters)
}

test "a merge matches the model" (emails: Emails, slips: Slips)
    with Fs, Disk, FileInfo, FileControl = FakeDisk.new() {
  set_time_limit(120s)
  check_merge(orders_with(emails, slips), [])
}

test "a merge with --only matches the model" (emails: Emails, slips: Slips, filters: Filters)
    with Fs, Disk, FileInfo, FileControl = FakeDisk.new() {
  set_time_limit(120s)
  check_merge(orders_with(emails, slips), filters)
}

test "no message is written for a skipped recipient"
    with Fs, Disk, FileInfo, FileControl = FakeDisk.new() {
  report = merge(job_for(orders_with([], []), [:late]), (_, _) => panic("nobody is late"))
  expect report.count(:skipped) == 2
  expect Mime.write never called
}

test "a draft that fails its rereading isn't saved"
    with Fs, Disk, FileInfo, FileControl = FakeDisk.new() {
  orders = orders_with([], [])
  Mime.write.answer_next(copy "To: bob@x.test\r\n\r\nitem 0;".bytes)
  var saved = List<Text>()
  report = merge(job_for(orders), (name, _) => saved.push(name))
  expect saved == ["0003-bob@x.test.eml"]
  expect report.held_back_csv().contains("the draft failed its rereading")
}

test "a file that goes missing or can't be read holds back just its recipient"
    with Fs, Disk, FileInfo, FileControl = FakeDisk.new() {
  job = job_for(orders_with([], []))
  is_removed = each(true, false)
  if is_removed { io.remove("files/2.pdf") } else { Fs.denied.push("files/2.pdf") }
  var saved = List<Text>()
  report = merge(job, (name, _) => saved.push(name))
  expect saved == ["0003-bob@x.test.eml"]
  reason = if is_removed { "isn't in the attachments folder" } else { "couldn't read" }
  expect report.held_back_csv().contains(reason)
}

// A second model, for merges by customer number. C1 and C2 share an address.
table Number | cell: Str | key: Str | email: Str {
  c1         | "C1"      | "C1"     | "pay@x.test"
  c1_again   | " C1 "    | "C1"     | "PAY@x.test"
  c2         | "C2"      | "C2"     | "pay@x.test"
  c3         | "C3"      | "C3"     | "cy@x.test"
  lower_c1   | "c1"      | "c1"     | "di@x.test"
  unlisted   | "C9"      | "C9"     | "ed@x.test"
  blank      | ""        | ""       | "fay@x.test"
}

type Setup = no_list | address_in_table | address_in_list
type Flaw = no_address | bad_address | other_address | no_value | first_rows_reference

// A row of either file. Its value and its reference are its own, unless it has a flaw.
data Line { number: Number, email: Text, value: Text, reference: Text }

type Numbers = List<Number> where it.size <= 5
type ExtraListings = List<Number> where it.size <= 2
type Flaws = List<(u8, Flaw)> where it.size <= 2

fn lines_with(numbers: [Number], flaws: [(u8, Flaw)], letter: Str) -> List<Line> {
  var lines = List.filled_by(numbers.size, i => {
    number = numbers[i]
    Line { number, email: number.email, value: "value {letter}{i}", reference: "{letter}{i}" }
  })

  for (at, flaw) in flaws {
    edit line = lines[Int(at) % numbers.size]
    match flaw {
      :no_address => line.email = ""
      :bad_address => line.email = "none"
      :other_address => line.email = "eve@x.test"
      :no_value => line.value = ""
      :first_rows_reference => line.reference = "{letter}0"
    }
  }

  lines
}

fn csv_of(lines: [Line]) -> Text {
  rows = lines.map(line => "{line.number.cell},{line.email},{line.value},{line.reference}\n")
  "no,email,value,ref\n{rows.join("")}"
}

// A condition of --only. `value` is what it compares a line's value with.
table ShopFilter | column: Str      | value: Str? | is_on_list: Bool {
  second_order   | "value"          | "value o1"  | false
  third_order    | "value"          | "value o2"  | false
  third_listing  | "customer.value" | "value r2"  | true
  listed_value   | "customer.value" | none        | true
}

type ShopFilters = List<ShopFilter> where 1 <= it.size <= 2

fn ShopFilter.written(self) -> Text {
  if @value is some(wanted) { "{@column} = {wanted}" } else { @column }
}

fn ShopFilter.is_met_by(self, line: Line) -> Bool {
  if @value is some(wanted) { line.value == wanted } else { line.value != "" }
}

data Shop { setup: Setup, orders: List<Line>, list: List<Line>, filters: List<ShopFilter> = [] }

fn Shop.job(self) -> Job {
  var lines: List<Text> = [
    "From: shop@x.test",
    if @setup is :address_in_list { `To: {{customer.email}}` } else { `To: {{email}}` },
    `Attach: {{ref}}`,
  ]

  if @setup is :no_list {
    lines.push("Subject: Orders")
  } else {
    lines.extend([
      `Subject: {{customer.value}}`,
      `Attach: {{customer.ref}}`,
      `Attach: {{ref}}{{customer.ref}}`,
    ])
  }

  io.make_folders("files")
  for order in @orders {
    for name in @files_named_by(order) { io.save("files/{name}", name) }
  }

  list: Text? = if @setup is :no_list { none } else { csv_of(@list) }
  (input, columns, grouping) = by_number(csv_of(@orders), list)
  template = Template.parse("{lines.join("\n")}\n\n" + `{{#each}}{{value}};{{/each}}`, columns)
  only = @filters.map(filter => Condition.parse(filter.written(), columns))
  Job { template, input, grouping, folder: AttachmentFolder.open("files", []), only }
}

fn Shop.orders_of(self, key: Str) -> List<Line> { @orders.filter(order => order.number.key == key) }

fn Shop.listings_of(self, key: Str) -> List<Line> {
  @list.filter(line => @setup is not :no_list and key != "" and line.number.key == key)
}

fn Shop.files_named_by(self, order: Line) -> List<Text> {
  var names: List<Text> = [order.reference]
  for line in @listings_of(order.number.key) {
    names.extend([line.reference, order.reference + line.reference])
  }

  names
}

fn Shop.files_of(self, key: Str) -> List<Text> {
  Set.of(@orders_of(key).flat_map(order => @files_named_by(order))).keys()
}

fn Shop.address_of(self, key: Str) -> Text {
  if @setup is not :address_in_list { return @orders_of(key)[0].email }
  if @listings_of(key) is [only] { only.email } else { "" }
}

fn Shop.skips(self, key: Str) -> Bool {
  for filter in @filters {
    lines = if filter.is_on_list { @listings_of(key) } else { @orders_of(key) }
    if filter.is_on_list and lines.size != 1 { return false }
    if lines.any(line => filter.is_met_by(line)) { return false }
  }

  not @filters.is_empty()
}

fn Shop.gets_draft(self, key: Str) -> Bool {
  if key == "" or (@setup is not :no_list and @listings_of(key).size != 1) { return false }
  address = @address_of(key).lower_ascii()
  has_one_address =
    @setup is :address_in_list or @orders_of(key).all(order => order.email.lower_ascii() == address)
  has_values = (@orders_of(key) + @listings_of(key)).all(line => line.value != "")
  is_contested = @orders.any(
    other => other.number.key != key
      and @files_named_by(other).any(name => @files_of(key).has(name))
  )
  address.has('@') and has_one_address and has_values and not is_contested
}

fn Shop.check_draft(self, bytes: [u8], key: Str) {
  parsed = Mime.parse(bytes)
  body = @orders_of(key).map(order => "{order.value};").join("")
  expect parsed.addressees.map(to => to.address) == [@address_of(key)]
  expect parsed.subject == if @listings_of(key) is [only] { only.value } else { "Orders" }
  expect parsed.parts[1..].map(part => part.contents.utf8_lossy())
    == ["{body}\r\n"] + @files_of(key)
}

fn shop_with(
  setup: Setup,
  numbers: Numbers,
  order_flaws: Flaws,
  extra: ExtraListings,
  list_flaws: Flaws,
) -> Shop {
  Shop {
    setup,
    orders: lines_with([Number.c1, Number.c2, Number.c1_again] + numbers, order_flaws, "o"),
    list: lines_with([Number.c2, Number.c3, Number.c1, Number.lower_c1] + extra, list_flaws, "r"),
  }
}

fn check_shop(shop: Shop) {
  var saved = Map<Text, List<u8>>()
  report = merge(shop.job(), (name, draft) => { saved[name] = draft.bytes })

  var rows = List<List<Text>>(), held = Map<Text, List<Text>>(), drafted = Set<Text>()
  for i, order in shop.orders {
    (key, address) = (order.number.key, shop.address_of(order.number.key))
    if shop.skips(key) {
      rows.push(["{i + 2}", address, "skipped", "", key])
    } else if shop.gets_draft(key) {
      first = shop.orders.find_where(other => other.number.key == key) else i
      name = "{(first + 2).zero_pad(4)}-{address}.eml"
      rows.push(["{i + 2}", address, "drafted", name, key])
      if drafted.add(name) { shop.check_draft(saved[name], key) }
    } else {
      rows.push(["{i + 2}", address, "held back", "", key])
      held.get_or_insert(key, []).push("{i + 2}")
    }
  }

  expect saved.keys() == drafted.keys()
  expect csv.rows(report.rows_csv(), ',')[1..] == rows
  expect csv.rows(report.held_back_csv(), ',')[1..].map(line => (line[0], line[1], line[3]))
    == held.map((key, row_numbers) => (shop.address_of(key), row_numbers.join(" "), key))
}

test "a merge by customer number matches the model" (
  setup: Setup,
  numbers: Numbers,
  order_flaws: Flaws,
  extra: ExtraListings,
  list_flaws: Flaws,
) with Fs, Disk, FileInfo, FileControl = FakeDisk.new() {
  set_time_limit(120s)
  check_shop(shop_with(setup, numbers, order_flaws, extra, list_flaws))
}

test "a merge by customer number with --only matches the model" (
  setup: Setup,
  numbers: Numbers,
  order_flaws: Flaws,
  extra: ExtraListings,
  list_flaws: Flaws,
  drawn: ShopFilters,
) with Fs, Disk, FileInfo, FileControl = FakeDisk.new() {
  set_time_limit(120s)

  // With no list, the command refuses a condition on its columns.
  filters = drawn.filter(filter => setup is not :no_list or not filter.is_on_list)
  check_shop(Shop { ..shop_with(setup, numbers, order_flaws, extra, list_flaws), filters })
}
