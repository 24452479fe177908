// What became of each recipient and each row, and the two lists that say so.
import csv
import ./reasons { Held }
import ./rows { Row }

pub type Outcome = drafted(file_name: Text) | held(Held) | skipped

// One recipient. `key` is what their rows were grouped by, and `address` is their first row's.
pub data Entry { key: Text, address: Text, rows: List<Row>, outcome: Outcome }

pub table Status | label: Str {
  drafted        | "drafted"
  held           | "held back"
  skipped        | "skipped"
}

fn Outcome.status(self) -> Status {
  match self {
    :drafted(_) => :drafted
    :held(_) => :held
    :skipped => :skipped
  }
}

// Only a drafted row has a draft.
pub data RowLine { number: Int, key: Text, address: Text, status: Status, draft: Text? }

pub type Report {
  pub readonly entries: List<Entry>,
  pub readonly row_lines: List<RowLine>,
  is_by_customer: Bool,  // The keys are customer numbers, which the lists show.
  may_skip: Bool,        // The summary counts the skipped recipients, even if there are none.
}
  // The two lists agree: each line says what became of a recipient who has that row.
  claim every line in @row_lines {
    any entry in @entries { is_line_of(line, entry) }
  }

pub spec fn is_line_of(line: RowLine, entry: Entry) -> Bool {
  line.key == entry.key
    and line.address == entry.address
    and (any row in entry.rows { row.number == line.number })
    and match entry.outcome {
      :drafted(file_name) =>
        line.status is :drafted and line.draft is some(name) and name == file_name
      :held(_) => line.status is :held and line.draft is none
      :skipped => line.status is :skipped and line.draft is none
    }
}

pub fn Report.of_entries(
  take entries: List<Entry>,
  is_by_customer: Bool = false,
  may_skip: Bool = false,
) -> Report {
  claim result.entries == old entries
  claim every number: Int {
    result.row_lines.count(line => line.number == number)
      == (old entries).sum(entry => entry.rows.count(row => row.number == number))
  }

  var row_lines = List<RowLine>()
  for entry in entries {
    draft: Text? = if entry.outcome is :drafted(file_name) { file_name } else { none }
    status = entry.outcome.status()
    for row in entry.rows {
      row_lines.push(RowLine {
        number: row.number,
        key: entry.key,
        address: entry.address,
        status,
        draft,
      })
    }
  }

  row_lines.sort_by(line => line.number)
  Report { entries, row_lines, is_by_customer, may_skip }
}

pub fn Report.count(self, status: Status) -> Int {
  @entries.count(entry => entry.outcome.status() == status)
}

pub fn Report.summary(self) -> Text {
  drafts = @count(:drafted).with_noun("draft", "drafts")
  summary = "{drafts} ({@count_rows(:drafted)}), {@describe(:held)}"
  if @may_skip { "{summary}, {@describe(:skipped)}" } else { summary }
}

fn Report.describe(self, status: Status) -> Text {
  recipients = @count(status).with_noun("recipient", "recipients")
  "{recipients} {status.label} ({@count_rows(status)})"
}

fn Report.count_rows(self, status: Status) -> Text {
  @row_lines.count(line => line.status == status).with_noun("row", "rows")
}

pub fn Report.rows_csv(self) -> Text {
  var writer = csv.Writer.for_people(',')
  @write_line(edit writer, ["row", "recipient", "status", "draft"], "customer")
  for line in @row_lines {
    status = line.status.label
    @write_line(edit writer, ["{line.number}", line.address, status, line.draft else ""], line.key)
  }

  for_spreadsheets(writer.take_text())
}

pub fn Report.held_back_csv(self) -> Text {
  var writer = csv.Writer.for_people(',')
  @write_line(edit writer, ["recipient", "rows", "reasons"], "customer")
  for entry in @entries {
    :held(held) = entry.outcome else continue
    rows = entry.rows.map(row => "{row.number}").join(" ")
    reasons = held.reasons.map(reason => reason.explanation()).join("; ")
    @write_line(edit writer, [entry.address, rows, reasons], entry.key)
  }

  for_spreadsheets(writer.take_text())
}

fn Report.write_line(self, edit writer: csv.Writer, take cells: List<Text>, customer: Str) {
  if @is_by_customer { cells.push(customer) }
  writer.write_row(cells)
}

// Excel needs a byte-order mark to read the file as UTF-8.
fn for_spreadsheets(text: Str) -> Text { "\u{feff}{text}" }
