// What became of each recipient and each row, and the two lists that say so.
import csv
import ./reasons { Held }
import ./sheet { Row }

pub type Outcome = drafted(file_name: Text) | held(Held)

// One recipient. `key` is what their rows were grouped by, and `address` is their first row's.
pub data Entry { key: Text, address: Text, rows: List<Row>, outcome: Outcome }

// A held row has no draft.
pub data RowLine { number: Int, key: Text, address: Text, draft: Text? }

pub type Report {
  pub readonly entries: List<Entry>,
  pub readonly row_lines: List<RowLine>,
  is_by_customer: Bool,  // The keys are customer numbers, which the lists show.
}
  // The two lists agree: each line says what became of a recipient who has that row.
  claim every line in @row_lines {
    any entry in @entries { is_line_of(line, entry) }
  }

pub spec fn is_line_of(line: RowLine, entry: Entry) -> Bool {
  line.key == entry.key
    and line.address == entry.address
    and (any row in entry.rows { row.number == line.number })
    and match entry.outcome {
      :drafted(file_name) => line.draft is some(name) and name == file_name
      :held(_) => line.draft is none
    }
}

pub fn Report.of_entries(take entries: List<Entry>, is_by_customer: Bool = false) -> Report {
  claim result.entries == old entries
  claim every number: Int {
    result.row_lines.count(line => line.number == number)
      == (old entries).sum(entry => entry.rows.count(row => row.number == number))
  }

  var row_lines = List<RowLine>()
  for entry in entries {
    draft: Text? = if entry.outcome is :drafted(file_name) { file_name } else { none }
    for row in entry.rows {
      row_lines.push(RowLine { number: row.number, key: entry.key, address: entry.address, draft })
    }
  }

  row_lines.sort_by(line => line.number)
  Report { entries, row_lines, is_by_customer }
}

pub fn Report.held_count(self) -> Int { @entries.count(entry => entry.outcome is :held(_)) }

pub fn Report.summary(self) -> Text {
  drafts = (@entries.size - @held_count()).with_noun("draft", "drafts")
  held = @held_count().with_noun("recipient", "recipients")
  drafted_rows = @row_lines.count(line => line.draft is not none)
  held_rows = @row_lines.size - drafted_rows
  "{drafts} ({count_rows(drafted_rows)}), {held} held back ({count_rows(held_rows)})"
}

fn count_rows(count: Int) -> Text { count.with_noun("row", "rows") }

pub fn Report.rows_csv(self) -> Text {
  var writer = csv.Writer.for_people(',')
  @write_line(edit writer, ["row", "recipient", "status", "draft"], "customer")
  for line in @row_lines {
    status = if line.draft is none { "held back" } else { "drafted" }
    @write_line(edit writer, ["{line.number}", line.address, status, line.draft else ""], line.key)
  }

  for_spreadsheets(writer.take_text())
}

pub fn Report.held_back_csv(self) -> Text {
  var writer = csv.Writer.for_people(',')
  @write_line(edit writer, ["recipient", "rows", "reasons"], "customer")
  for entry in @entries {
    :held(held) = entry.outcome else continue
    rows = entry.rows.map(row => "{row.number}").join(" ")
    reasons = held.reasons.map(reason => reason.explanation()).join("; ")
    @write_line(edit writer, [entry.address, rows, reasons], entry.key)
  }

  for_spreadsheets(writer.take_text())
}

fn Report.write_line(self, edit writer: csv.Writer, take cells: List<Text>, customer: Str) {
  if @is_by_customer { cells.push(customer) }
  writer.write_row(cells)
}

// Excel needs a byte-order mark to read the file as UTF-8.
fn for_spreadsheets(text: Str) -> Text { "\u{feff}{text}" }
