// A column of the table or of the customer list, and how a template or an option names it. The
// list's column `name` is written `customer.name`.

// `name` and `index` are those in the column's own file, which is the customer list if `is_listed`.
pub data Column { name: Text, index: Size, is_listed: Bool = false }

const list_prefix = "customer."

fn Column.full_name(self) -> Text {
  if @is_listed { "{list_prefix}{@name}" } else { @name }
}

pub fn columns_of(names: [Text], is_listed: Bool = false) -> List<Column> {
  List.filled_by(names.size, index => Column { name: names[index], index, is_listed })
}

pub data BadColumnName { message: Text }

// Finds the one column that has just this name.
pub fn Column.named(name: Str, columns: [Column]) -> Column {
  found = columns.first_where(column => column.full_name() == name)
    else fail BadColumnName { message: "the table has no column named \"{name}\"" }
  if columns.count(column => column.full_name() == name) > 1 { fail ambiguous(name) }

  found
}

fn ambiguous(name: Str) -> BadColumnName {
  BadColumnName { message: "the table has more than one column named \"{name}\"" }
}

// Divides names as a template writes them into the table's own, and the customer list's without
// their prefix.
pub fn divide_names(names: [Text], table_names: [Text]) -> (List<Text>, List<Text>) {
  var own = List<Text>(), listed = List<Text>()
  for name in names {
    if not table_names.has(name) and name.strip_prefix(list_prefix) is some(plain) {
      listed.push(plain)
    } else {
      own.push(name)
    }
  }

  (own, listed)
}

// Refuses any of the names that `divide_names` gave to the table, if it fits the list too. The
// table may have its own column `customer.post`, where the list has `post`.
pub fn check_unambiguous(own: [Text], list_columns: [Column]) {
  for name in own {
    if list_columns.any(column => column.full_name() == name) { fail ambiguous(name) }
  }
}
