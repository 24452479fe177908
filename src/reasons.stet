// Why a recipient's message is held back. Rows are named by their numbers.
import ./columns { Column }
import ./rows { Row }

pub type Reason =
  | no_customer_number
  | not_listed(customer: Text)
  | listed_twice(customer: Text, list_row: Int, other_list_row: Int)
  | no_address
  | invalid_address
  | invalid_address_in_row(row: Int)
  | invalid_address_in_list(list_row: Int)
  | different_address(row: Int, first_row: Int)
  | missing_value(row: Int, column: Text)
  | missing_list_value(list_row: Int, column: Text)
  | rows_disagree(row: Int, other_row: Int, column: Text)
  | unsafe_subject
  | unsafe_file_name(row: Int)
  | contested_file(name: Text, rival_row: Int)
  | missing_file(name: Text)
  | not_a_plain_file(name: Text)
  | file_is_input(name: Text, role: InputRole)
  | file_copies_input(name: Text, role: InputRole)
  | unreadable_file(message: Text)
  | email_package_failed(message: Text)
  | reread_differently(difference: Difference)

// These two name the row where the cell has to be mended.
pub fn Reason.for_blank(row: Row, column: Column) -> Reason {
  if column.is_listed and row.listing is some(listing) {
    :missing_list_value(listing.number, column.name)
  } else {
    :missing_value(row.number, column.name)
  }
}

pub fn Reason.for_bad_address(row: Row, column: Column) -> Reason {
  if column.is_listed and row.listing is some(listing) {
    :invalid_address_in_list(listing.number)
  } else {
    :invalid_address_in_row(row.number)
  }
}

// The failure of a step that holds a message back. Each reason is listed once.
pub type Held { pub readonly reasons: List<Reason> }
  claim @reasons.size > 0

pub fn Held.because(reasons: [Reason]) -> Held {
  proved require reasons.size > 0

  Held { reasons: Set.of(reasons).keys() }
}

pub table InputRole | description: Str {
  input_table       | "the table"
  customer_list     | "the customer list"
}

pub table Difference | description: Str {
  defects            | "it's malformed"
  sender             | "its sender differs"
  addressees         | "its addressee differs"
  subject            | "its subject differs"
  headers            | "its list of headers differs"
  body               | "its text differs"
  attachments        | "its attachments differ"
}

pub fn Reason.explanation(self) -> Text {
  match self {
    :no_customer_number => "there's no customer number"
    :not_listed(customer) => "customer \"{customer}\" isn't in the customer list"
    :listed_twice(customer, row, other_row) =>
      "customer \"{customer}\" is in rows {row} and {other_row} of the customer list"
    :no_address => "there's no email address"
    :invalid_address => "this isn't one plain email address"
    :invalid_address_in_row(row) => "row {row} doesn't have one plain email address"
    :invalid_address_in_list(row) =>
      "row {row} of the customer list doesn't have one plain email address"
    :different_address(row, first_row) => "row {row} has a different address from row {first_row}"
    :missing_value(row, column) => "row {row} has no value for \"{column}\""
    :missing_list_value(row, column) =>
      "row {row} of the customer list has no value for \"{column}\""
    :rows_disagree(row, other_row, column) =>
      "rows {row} and {other_row} disagree about \"{column}\""
    :unsafe_subject => "a cell would put a line break or a control character in the subject"
    :unsafe_file_name(row) =>
      "row {row} would put a line break or a control character in a file's name"
    :contested_file(name, row) => "\"{name}\" is also named by row {row}, which is someone else's"
    :missing_file(name) => "\"{name}\" isn't in the attachments folder"
    :not_a_plain_file(name) => "\"{name}\" is a folder, a link or a special file"
    :file_is_input(name, role) => "\"{name}\" is {role.description} itself"
    :file_copies_input(name, role) => "\"{name}\" has the same contents as {role.description}"
    :unreadable_file(message) => "couldn't read {message}"
    :email_package_failed(message) => "Python's email package failed: {message}"
    :reread_differently(difference) => "the draft failed its rereading: {difference.description}"
  }
}
