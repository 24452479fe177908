// Parses the table and any customer list, and finds the columns that the options name.
import ./attachments { InputFile }
import ./columns { Column, check_unambiguous, columns_of, divide_names }
import ./customers { CustomerList }
import ./sheet { Sheet }

pub data Tables {
  input: Sheet,
  columns: List<Column>,  // all that a template may name, in either file
  key_column: Column? = none,
  list: CustomerList? = none,
}

// The message starts with the name of the file that has the mistake.
pub data TablesError { message: Text }

pub fn Tables.parse(
  table_file: InputFile,
  list_file: InputFile?,
  key: Str?,
  multiline: [Text],
) -> Tables {
  require if list_file is not none { key is not none }

  (in_table, in_list) = if list_file is none {
    (copy multiline, List<Text>())
  } else {
    divide_names(multiline, sheet.peek_column_names(table_file.text, key))
  }

  input = parse_sheet(table_file, in_table, key)
  columns = input.columns()
  key_name = key else return Tables { input, columns }
  key_column = find_key(table_file, key_name, columns)
  file = list_file else return Tables { input, columns, key_column }

  listed = parse_sheet(file, in_list, key)
  list = CustomerList(listed.rows, find_key(file, key_name, listed.columns()))
  list_columns = columns_of(listed.column_names, is_listed: true)
  check_unambiguous(in_table, list_columns) catch e {
    fail mistake_in(file, "--multiline: {e.message}")
  }

  Tables { input, columns: columns + list_columns, key_column, list }
}

fn parse_sheet(file: InputFile, multiline: [Text], key: Str?) -> Sheet {
  Sheet.parse(file.text, multiline, key) catch e {
    fail mistake_in(file, "line {e.line}: {e.message}")
  }
}

fn find_key(file: InputFile, key: Str, columns: [Column]) -> Column {
  Column.named(key, columns) catch e { fail mistake_in(file, "--key: {e.message}") }
}

fn mistake_in(file: InputFile, message: Str) -> TablesError {
  TablesError { message: "{file.name}: {message}" }
}
