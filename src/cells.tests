import ./sheet { Sheet }

test "cells are trimmed, and one that shows nothing is empty" {
  sheet = Sheet.parse("a, b ,c\n\u{a0}Ann , \u{200b} ,\"x\ry\"\n", ["c"])
  expect sheet.column_names == ["a", "b", "c"]
  expect sheet.rows[0].cells == ["Ann", "", "x\ny"]
}

test "a cell is empty unless it has a letter, a mark, a number, a sign or an unknown character" {
  for code in 0..=0x10ffff {
    c = Char.of(u32(code)) else continue
    kind = unicode.category(c).label
    is_drawn = not kind.starts_with("Z") and kind is not "Cc" | "Cf"
    expect (tidy(" {c}") != "") == (is_drawn and not unicode.is_default_ignorable(c))
  }
}
