import smtp
import unicode
import ./cells { tidy }
import ./rows { Row }
import ./sheet { Sheet, SheetError }

// Allows line breaks in every column, which leaves just the check for joined rows.
fn parse_multiline(text: Str) -> Sheet {
  Sheet.parse(text, multiline: Sheet.parse(text.lines()[0]).column_names)
}

test "stray quotes can't fold one recipient's row into another's" {
  text = each(
    "email,note,item\nann@x.test,\",pen\nbob@x.test,\",ink\n",
    "item;email\r\n\"pipe;ann@x.test\r\nink;eve@x.test\r\nrod 5\";bob@x.test\r\n",
    "email,item\nann@x.test,\"Ruler, steel\nbob@x.test,Nails 6\"\n",
    "email,item\nann@x.test,\"Ruler\nbob@x.test,Nails, 6\"\n",
    "email,item\nann@x.test,\"Ruler\nBob <bob@x>,Nails 6\"\n",
    "email,item\nann@x.test,\"Ruler\rbob@x.test,Nails 6\"\n",
  )
  expect Sheet.parse(text) fails SheetError { line: 2, .. }
  expect parse_multiline(text) fails SheetError { line: 2, .. }
}

test "stray quotes can't fold in a row if the first or the last row is short of cells" {
  text = each(
    "email,item,note\nann@x.test,\"Ruler\nbob@x.test,Nails 6\",fragile\n",
    "email,name,item\nann@x.test,Ann,\"Ruler\nbob@x.test,Nails 6\"\n",
    "email,name,item\nann@x.test,Ann,\"Ruler\nbob@x.test,Bob,ink\ncy@x.test,Nails 6\"\n",
  )
  expect Sheet.parse(text) fails SheetError { line: 2, .. }
  expect parse_multiline(text) fails SheetError { line: 2, .. }
}

test "stray quotes can't fold a row into the column names" {
  expect Sheet.parse("email,\"size\nann@x.test,6\"\nbob@x.test,7\n") fails SheetError {
    line: 1,
    ..,
  }
}

// What a program that quotes nothing might write in a cell. A comma stands for the separator.
const careless_cells: List<Text> = ["a", "a,b", `"`, `"a`, `"a,b`, `6"`, `a,6"`]

fn line_with(address: Str, address_at: Int, others: [Text]) -> Text {
  var cells = copy others
  cells.insert(min(address_at, others.size), address)
  "{cells.join(",")}\n"
}

test "however two careless rows are quoted, they aren't read as one" {
  (separator, address_at, between) = (each(",", ";"), each(0..3), each("", "\n", "cy@x.test,a,a\n"))
  var rows = List<List<Text>>()
  for a in careless_cells {
    rows.push([a])  // This one is short of a cell.
    for b in careless_cells { rows.push([a, b]) }
  }

  for first in rows {
    for second in rows {
      heading = line_with("email", address_at, ["item", "note"])
      ann = line_with("ann@x.test", address_at, first)
      bob = line_with("bob@x.test", address_at, second)
      text = "{heading}{ann}{between}{bob}"
      input = parse_multiline(text.replace(",", separator)) catch _ { continue }
      expect input.rows.size == text.count("@")
    }
  }
}

test "wherever its quotes fall, an accepted table has a row for each line" {
  (separator, line_end) = (each(",", ";"), each("\n", "\r\n", "\r"))
  heading = each("", "a,b{line_end}")  // Without one, the quotes fall in the column names too.
  cells = careless_cells + [""]
  lines = careless_cells + cells.flat_map(a => cells.map(b => "{a},{b}"))
  for first in lines {
    for second in lines {
      text = "{heading}{first}{line_end}{second}"
      input = Sheet.parse(text.replace(",", separator)) catch _ { continue }
      expect input.rows.size == text.count(line_end)
    }
  }
}

test "an ordinary cell of several lines can have commas and an address" {
  note = each(
    "1 High St, Leeds\nWest Yorkshire, UK",
    "Ask Jo, in sales, first:\njo@x.test",
    "Thanks.\nIf it's late, write to jo@x.test, please.\nAnn",
    "Thanks.\n@Jo, it's for you\nAnn",
  )
  expect parse_multiline("email,note,item\nann@x.test,\"{note}\",pen\n").rows[0].cells[1] == note
}

// README.md gives these as the limits of --multiline.
test "joined rows pass for one cell if they have no @, or are short and have no bare address" {
  text = each(
    "email,item\nann@x.test,\"Ruler\n,Nails 6\"\n",
    "email,name,item\nann@x.test,Ann,\"Ruler\nBob <bob@x.test>,Nails 6\"\n",
  )
  expect Sheet.parse(text, ["item"]).rows.size == 1
  expect Sheet.parse(text) fails SheetError { line: 2, .. }
}

test "a cell that was meant is refused too, if it looks just like joined rows" {
  expect parse_multiline("a,b\n\"@,\n\",\n") fails SheetError { line: 2, .. }
}

// With two columns, the comma has to be on the left cell's first line, or on the right one's last,
// or else beside an address.
fn looks_joined(left: Str, right: Str) -> Bool {
  (first_line, after) = left.replace("\r", "\n").cut('\n')
  (_, last_line) = right.replace("\r", "\n").cut_last('\n')
  (left.has('@') and after is not none and first_line.has(','))
    or (right.has('@') and last_line is some(line) and line.has(','))
    or has_address_beside_comma(left)
    or has_address_beside_comma(right)
}

fn has_address_beside_comma(cell: Str) -> Bool {
  lines = cell.replace("\r", "\n").split('\n').map(line => "{line}")
  lines.size > 1 and lines.any(line => {
    parts = line.split(',').list()
    parts.size > 1 and parts.any(part => smtp.Address.parse_international(part.trim()) is not none)
  })
}

fn spells(cell: Str, name: Str) -> Bool {
  unicode.trim(tidy(cell).trim_prefix("\u{feff}")).equals_no_case_ascii(name)
}

test "every row that's written is read back, unless it looks like joined rows or reordered names" (
  pairs: List<(Text, Text)>,
) {
  var writer = csv.Writer.for_programs(',')
  writer.write_row(["a", "b"])
  for (a, b) in pairs { writer.write_row([a, b]) }
  text = writer.take_text()
  if pairs.any(((a, b)) => looks_joined(a, b) or (spells(a, "b") and spells(b, "a"))) {
    expect parse_multiline(text) fails SheetError { .. }
    return
  }

  rows = parse_multiline(text).rows
  expect rows.size == pairs.size
  for i, (a, b) in pairs {
    expect rows[i] == Row { number: i + 2, cells: [tidy(a), tidy(b)] }
  }
}
