test "rows have the numbers that a spreadsheet shows" {
  sheet = Sheet.parse("email,note\r\na@x.test,\"two\r\nlines\"\r\n\r\nb@x.test,\r\n")
  expect sheet.column_names == ["email", "note"]
  expect sheet.rows == [
    Row { number: 2, cells: ["a@x.test", "two\nlines"] },
    Row { number: 4, cells: ["b@x.test", ""] },
  ]
}

test "the separator is detected, and a byte-order mark is skipped" {
  separator = each(",", ";", "\t")
  sheet = Sheet.parse("\u{feff}email{separator}name\na@x.test{separator}Ann\n")
  expect sheet.column_names == ["email", "name"]
  expect sheet.rows == [Row { number: 2, cells: ["a@x.test", "Ann"] }]
}

test "cells are trimmed, and one that shows nothing is empty" {
  sheet = Sheet.parse("a, b ,c\n\u{a0}Ann , \u{200b} ,\"x\ry\"\n")
  expect sheet.column_names == ["a", "b", "c"]
  expect sheet.rows[0].cells == ["Ann", "", "x\ny"]
}

test "a damaged table is refused, with its line" {
  expect Sheet.parse("") fails SheetError { line: 1, .. }
  expect Sheet.parse("a,b\n1,2\n3\n") fails SheetError {
    line: 3,
    message: "this row has 1 cell, but the first row has 2",
  }

  expect Sheet.parse("a,b\n1,2,3\n") fails SheetError { line: 2, .. }
  expect Sheet.parse("a,b\n1,\"2\n3,4\n") fails SheetError { line: 2, .. }
}

test "stray quotes can't fold one recipient's row into another's" {
  text = each(
    "email,note,item\nann@x.test,\",pen\nbob@x.test,\",ink\n",
    "item;email\r\n\"pipe;ann@x.test\r\nink;eve@x.test\r\nrod 5\";bob@x.test\r\n",
  )
  expect Sheet.parse(text) fails SheetError { line: 2, .. }
}

test "an ordinary cell of several lines can have commas and an address" {
  note = each("1 High St, Leeds\nWest Yorkshire, UK", "Ask Jo, in sales, first:\njo@x.test")
  expect Sheet.parse("email,note,item\nann@x.test,\"{note}\",pen\n").rows[0].cells[1] == note
}

test "every row that's written is read back" (pairs: List<(Text, Text)>) {
  var writer = csv.Writer.for_programs(',')
  writer.write_row(["a", "b"])
  for (a, b) in pairs { writer.write_row([a, b]) }
  rows = Sheet.parse(writer.take_text()).rows
  expect rows.size == pairs.size
  for i, (a, b) in pairs {
    expect rows[i] == Row { number: i + 2, cells: [tidy(a), tidy(b)] }
  }
}
