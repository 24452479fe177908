import ./attachments { input_with }
import ./recipients { Grouping }

// Parses a table and any list as `--key no` does. Returns the table, the columns of both files,
// and the grouping.
pub fn by_number(rows: Str, list_rows: Str?) -> (Sheet, List<Column>, Grouping) {
  list_file = list_rows.map(text => input_with(:customer_list, text))
  tables = Tables.parse(input_with(:input_table, rows), list_file, "no", [])
  key_column = tables.key_column else panic("the key was given")
  (tables.input, tables.columns, :by_customer(key_column, tables.list))
}
