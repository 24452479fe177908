// What a cell holds, once it has been read.
import smtp
import unicode

// Trims a cell and ends its lines with LF. One that shows nothing, such as a zero-width space that
// was pasted from a web page, becomes empty, so that it counts as missing.
pub fn tidy(cell: Str) -> Text {
  if cell.chars.all(c => is_invisible(c)) { return "" }
  trimmed = unicode.trim(cell)
  if trimmed.has('\r') { trimmed.replace("\r\n", "\n").replace("\r", "\n") } else { trimmed }
}

fn is_invisible(c: Char) -> Bool {
  c.is_space() or unicode.is_default_ignorable(c) or unicode.category(c) is :control | :format
}

pub fn is_just_an_address(cell: Str) -> Bool {
  smtp.Address.parse_international(cell.trim()) is not none
}
