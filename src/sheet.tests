test "rows have the numbers that a spreadsheet shows" {
  sheet = Sheet.parse("email,note\r\na@x.test,\"two\r\nlines\"\r\n\r\nb@x.test,\r\n", ["note"])
  expect sheet.column_names == ["email", "note"]
  expect sheet.rows == [
    Row { number: 2, cells: ["a@x.test", "two\nlines"] },
    Row { number: 4, cells: ["b@x.test", ""] },
  ]
}

test "a damaged table is refused, with its line" {
  expect Sheet.parse("") fails SheetError { line: 1, .. }
  expect Sheet.parse("a,b\n1,2\n3\n") fails SheetError {
    line: 3,
    message: "this row has 1 cell, but the first row has 2",
  }

  expect Sheet.parse("a,b\n1,2,3\n") fails SheetError { line: 2, .. }
  expect Sheet.parse("a,b\n1,\"2\n3,4\n") fails SheetError { line: 2, .. }
}

pub fn mistake(text: Str, multiline: [Text] = []) -> Text {
  _ = Sheet.parse(text, multiline) catch e { return "{e.line}: {e.message}" }
  "no mistake"
}

const broken_cells: List<Text> = ["x\ny", "x\ry", "x\r\ny", "\nx", "x\n", "x\r", "\n", " \r "]

test "a line break anywhere in a cell is refused, unless its own column is named" {
  choices: List<List<Text>> = [[], ["a"], ["b"], ["b", "a"], ["a", "a"]]
  (cell, column, multiline) = (each(broken_cells), each("a", "b"), each(choices))
  row = if column == "a" { "\"{cell}\",2" } else { "1,\"{cell}\"" }
  expected = if multiline.has(column) {
    "no mistake"
  } else {
    "4: this row has a line break in column \"{column}\"."
  }

  expect mistake("a,b\n1,2\n\n{row}\n", multiline).starts_with(expected)
}

test "a line break is reported at the line where its row starts" {
  expect mistake("a,b\n\"1\n\n1\",2\n\"3\n3\",\"4\n4\"\n", ["a"])
    .starts_with(`5: this row has a line break in column "b".`)
}

test "a column that has no name is reported by its number" {
  heading = each("a,b,", "a,b")
  expect mistake("{heading}\n1,2,\"3\n3\"\n")
    .starts_with("2: this row has a line break in column 3.")
}

test "a column's name can never have a line break" {
  name = each(broken_cells)
  choices: List<List<Text>> = [[], [name], [tidy(name)]]
  expect mistake("a,\"{name}\"\n1,2\n", each(choices))
    .starts_with("1: the name of column 2 has a line break")
}
