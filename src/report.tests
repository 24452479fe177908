fn entry(address: Str, numbers: [Int], take outcome: Outcome) -> Entry {
  Entry {
    key: address.upper_ascii(),
    address,
    rows: numbers.map(number => Row { number, cells: [] }),
    outcome,
  }
}

fn lines_of(text: Str) -> List<Text> { text.trim_prefix("\u{feff}").lines().map(line => "{line}") }

test "rows are listed in the table's order, and held recipients with all their reasons" {
  report = Report.of_entries([
    entry("ann", [2, 5], :drafted("a.eml")),
    entry("bob", [3, 4], :held(Held.because([:invalid_address, :unsafe_subject]))),
  ])
  expect report.summary() == "1 draft (2 rows), 1 recipient held back (2 rows)"
  expect lines_of(report.rows_csv()) == [
    "row,recipient,status,draft",
    "2,ann,drafted,a.eml",
    "3,bob,held back,",
    "4,bob,held back,",
    "5,ann,drafted,a.eml",
  ]
  expect lines_of(report.held_back_csv()) == [
    "recipient,rows,reasons",
    `"bob","3 4","this isn't one plain email address; a cell would put a line break or a control character in the subject"`,
  ]
}

test "a cell can't run as a formula when a list is opened" {
  report = Report.of_entries([entry("=1+1", [2], :held(Held.because([:invalid_address])))])
  expect report.rows_csv().contains("'=1+1") and report.held_back_csv().contains("'=1+1")
}

test "customer numbers are the last column of both lists, even if those are empty" {
  entries: List<Entry> = [
    Entry { ..entry("ann", [2], :drafted("a.eml")), key: "007" },
    Entry { ..entry("", [3], :held(Held.because([:no_customer_number]))), key: "" },
    Entry { ..entry("bob", [4], :held(Held.because([:unsafe_subject]))), key: "=1+1" },
  ]
  report = Report.of_entries(entries, is_by_customer: true)
  expect csv.rows(report.rows_csv(), ',').map(line => line.join("|")) == [
    "row|recipient|status|draft|customer",
    "2|ann|drafted|a.eml|007",
    "3||held back||",
    "4|bob|held back||'=1+1",
  ]
  expect csv.rows(report.held_back_csv(), ',').map(line => line[3]) == ["customer", "", "'=1+1"]

  empty = Report.of_entries([], is_by_customer: true)
  expect lines_of(empty.held_back_csv()) == ["recipient,rows,reasons,customer"]
  expect lines_of(empty.rows_csv()) == ["row,recipient,status,draft,customer"]
}

test "a skipped recipient's rows are listed and counted, but not as held back" {
  entries: List<Entry> = [
    entry("ann", [2, 4], :skipped),
    entry("bob", [3], :held(Held.because([:invalid_address]))),
  ]
  report = Report.of_entries(entries, may_skip: true)
  expect report.summary()
    == "0 drafts (0 rows), 1 recipient held back (1 row), 1 recipient skipped (2 rows)"
  expect lines_of(report.rows_csv())[1..]
    == ["2,ann,skipped,", "3,bob,held back,", "4,ann,skipped,"]
  expect csv.rows(report.held_back_csv(), ',').map(line => line[0]) == ["recipient", "bob"]
}
