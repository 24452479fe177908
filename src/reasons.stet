// Why a recipient's message is held back. Rows are named by their numbers.

pub type Reason =
  | missing_value(row: Int, column: Text)
  | rows_disagree(row: Int, other_row: Int, column: Text)
  | email_package_failed(message: Text)
  | reread_differently(difference: Difference)

pub table Difference | description: Str {
  defects            | "it's malformed"
  sender             | "its sender differs"
  addressees         | "its addressee differs"
  subject            | "its subject differs"
  headers            | "its list of headers differs"
  body               | "its text differs"
  attachments        | "its attachments differ"
}

pub fn Reason.explanation(self) -> Text {
  match self {
    :missing_value(row, column) => "row {row} has no value for \"{column}\""
    :rows_disagree(row, other_row, column) =>
      "rows {row} and {other_row} disagree about \"{column}\""
    :email_package_failed(message) => "Python's email package failed: {message}"
    :reread_differently(difference) => "the draft failed its rereading: {difference.description}"
  }
}
