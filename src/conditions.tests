import ./columns { columns_of }

fn is_match(cell: Str, wanted: Str) -> Bool {
  condition = Condition.parse("note = {wanted}", columns_of(["note"]))
  meets(Row { number: 2, cells: [cell] }, condition)
}

// The ways to type each letter, in any language, and with its marks joined to it or apart.
table Letter  | spellings: Str {
  i           | "i I İ ı I\u{307} i\u{307}"
  i_acute     | "í Í i\u{301} ı\u{301} İ\u{301}"
  i_dot_below | "ị Ị ı\u{323} İ\u{323} I\u{323}\u{307}"
  z           | "z Z"
  z_dot       | "ż Ż z\u{307}"
  s_cedilla   | "ş Ş S\u{327}"
  sharp_s     | "ß ẞ SS ss"
  sigma       | "σ ς Σ"
}

type Typed = List<(Letter, u8, u8)> where 1 <= it.size <= 5

fn Letter.spelled(self, choice: u8) -> Text {
  ways = @spellings.words().list()
  ways[Int(choice) % ways.size]
}

test "two words match exactly when they have the same letters, however each is typed" (
  typed: Typed,
  changed_at: u8,
) {
  cell = typed.map(((letter, way, _)) => letter.spelled(way)).join("")
  at = Int(changed_at) % typed.size
  for replacement in Letter.all {
    var wanted = typed.map(((letter, _, way)) => letter.spelled(way))
    wanted[at] = replacement.spelled(typed[at].2)
    expect is_match(cell, wanted.join("")) == (replacement == typed[at].0)
  }
}

test "every letter matches its own capital and small forms" {
  for code in 0..=0x10ffff {
    c = Char.of(u32(code)) else continue
    if not unicode.is_upper(c) and not unicode.is_lower(c) { continue }
    for other in [unicode.upper_char(c), unicode.lower_char(c), unicode.title_char(c)] {
      expect is_match("{c}", "{other}")
    }

    expect is_match("{c}", "i") == (c is 'I' | 'İ' | 'i' | 'ı')
  }
}

test "a condition can't have what would end its tag or its line" {
  expect Condition.parse(
    each(`name = Ann}}`, "name = Ann\r"),
    columns_of(["name"]),
  ) fails BadCondition { .. }
}
