// Why a recipient's message is held back. Rows are named by their numbers.

pub type Reason =
  | missing_value(row: Int, column: Text)
  | rows_disagree(row: Int, other_row: Int, column: Text)

pub fn Reason.explanation(self) -> Text {
  match self {
    :missing_value(row, column) => "row {row} has no value for \"{column}\""
    :rows_disagree(row, other_row, column) =>
      "rows {row} and {other_row} disagree about \"{column}\""
  }
}
