import ./sheet { Sheet, SheetError, mistake }

const heading_names: List<Text> = ["no", "Straße", "ship to", ""]

test "a second row of names is refused exactly when its order differs, however it's spelled" {
  (separator, bom, padding) = (each(",", ";", "\t", "|"), each("", "\u{feff}"), each("", " "))
  is_in_capitals = each(false, true)
  start = "{each("", "\u{feff}")}{heading_names.join(separator)}\n\n"
  for choice in 0..256 {
    picks = List.filled_by(4, place => choice / 4.pow(place) % 4)
    line = picks.map(pick => "{padding}{heading_names[pick]}").join(separator)
    found = mistake("{start}{bom}{if is_in_capitals { unicode.upper(line) } else { line }}\n")
    is_reordered = Set.of(picks).size == 4 and not picks.is_sorted()
    expect found.starts_with(if is_reordered { "3: this row has the column names" } else { "no" })
  }
}

test "a second row of names is refused whichever i it's typed with" {
  ways: List<Text> = ["i", "I", "İ", "ı"]
  (first, second) = ("no,{each(ways)}l\n", "{each(ways)}L")
  expect mistake("{first}NO,{second}\n") == "no mistake"
  expect mistake("{first}{second},NO\n").starts_with("2: this row has the column names")
}

test "a name that two columns have is counted twice" {
  expect mistake("a,a,b\n{each("a,a,b", "A,a,B", "a,b,b")}\n") == "no mistake"
  expect mistake("a,a,b\na,b,a\n").starts_with("2: this row has the column names")
}

test "two columns whose names differ only in capitals can't change places" {
  expect mistake("to,To\n{each("to,To", "TO,TO")}\n") == "no mistake"
  expect mistake("to,To\n{each("", "\u{feff}")}To,to\n")
    .starts_with("2: this row has the column names")
}

test "a second export is refused if its names are in quotes, or it has another separator" {
  expect Sheet.parse("a,b\n{each("", "\u{feff}")}{each(`"b","a"`, "b;a")}\n") fails SheetError {
    line: 2,
    ..,
  }
}
