import ./rows { Row }
import ./sheet { Sheet, peek_column_names }

test "the separator is detected, and a byte-order mark is skipped" {
  separator = each(",", ";", "\t")
  sheet = Sheet.parse("\u{feff}email{separator}name\na@x.test{separator}Ann\n")
  expect sheet.column_names == ["email", "name"]
  expect sheet.rows == [Row { number: 2, cells: ["a@x.test", "Ann"] }]
}

test "other separators in a quoted cell don't change the table's" {
  separator = each(",", ";", "|")
  sheet = Sheet.parse("a{separator}b\n{separator}\"\t\n\t\n\ta\"\n", ["b"])
  expect sheet.rows == [Row { number: 2, cells: ["", "a"] }]
}

test "commas in a column's name and in its cells don't change the table's separator" {
  sheet = Sheet.parse("email;Street, town, postcode\nann@x.test;1 High St, Leeds, LS1\n")
  expect sheet.column_names == ["email", "Street, town, postcode"]
}

test "a table with addresses is read as it was written, whatever other separators it has" {
  separators: List<csv.Separator> = [',', ';', '\t', '|']
  (separator, other, address_at) = (each(separators), each(separators), each(0..2))
  for in_name in 0..4 {
    for in_cell in 0..4 {
      var names: List<Text> = ["{"a{Char(other)}".repeat(in_name)}a"]
      var cells: List<Text> = ["{"b{Char(other)}".repeat(in_cell)}b"]
      names.insert(address_at, "email")
      cells.insert(address_at, "ann@x.test")
      var writer = csv.Writer.for_programs(separator)
      for row in [names, cells, cells] { writer.write_row(row) }
      sheet = Sheet.parse(writer.take_text())
      expect sheet.column_names == names and sheet.rows.map(row => row.cells) == [cells, cells]
    }
  }
}

test "a table with no addresses is read as it was written, if its key is given" {
  separators: List<csv.Separator> = [',', ';', '\t', '|']
  (separator, other, key_at) = (each(separators), each(separators), each(0..2))
  for count in 0..4 {
    var names: List<Text> = ["{"a{Char(other)}".repeat(count)}a"]
    var cells: List<Text> = ["{"b{Char(other)}".repeat(count)}b"]
    names.insert(key_at, "no")
    cells.insert(key_at, "C1")
    var writer = csv.Writer.for_programs(separator)
    for row in [names, cells, cells] { writer.write_row(row) }
    text = writer.take_text()
    sheet = Sheet.parse(text, key: "no")
    expect sheet.column_names == names and sheet.rows.map(row => row.cells) == [cells, cells]
    expect peek_column_names(text, "no") == names
  }
}
