// What it means to ignore capitals in words that people type.
import unicode

// Texts have the same key if they differ only in capitals. Turkish pairs i with İ and ı with I,
// where other languages pair i with I, so all four are one letter.
pub fn key(text: Str) -> Text {
  folded = unicode.name_key(text)
  if folded.is_ascii() { return folded }

  // İ has become an i and U+0307, a dot above.
  var plain = "", letter = Char(' '), has_marks = false
  plain.reserve(folded.size)
  for c in folded.chars {
    if c < '\u{300}' or unicode.category(c) is not :nonspacing_mark {
      letter = if c == 'ı' { 'i' } else { c }
      plain.push_char(letter)
    } else if c != '\u{307}' or not is_an_i(letter) {
      plain.push_char(c)
      has_marks = true
    }
  }

  // An i can join with a mark that an ı can't.
  if has_marks { unicode.nfc(plain) } else { plain }
}

// With or without an accent.
fn is_an_i(letter: Char) -> Bool { letter == 'i' or unicode.nfd("{letter}").starts_with("i") }
