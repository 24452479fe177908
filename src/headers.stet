// The only kinds of text that can go into a mail header.
import smtp
import unicode

// Text with no control characters, counting Unicode's line and paragraph separators. That covers
// everything that Python takes for a line break.
pub type HeaderText = Text where has_no_control_char(it)

fn has_no_control_char(text: Str) -> Bool {
  text.bytes.all(byte => byte >= ' ')
    and not text.chars.any(c => c is '\u{7f}'..='\u{9f}' | '\u{2028}' | '\u{2029}')
}

// One bare address, such as ann@example.com.
pub type Address = Text where has_no_control_char(it), is_address(it)

// The standard allows ann@example, and ann.@example.com if it's in quotes, but in a customer list
// those are slips.
fn is_address(text: Str) -> Bool {
  (_, some(domain)) = text.cut('@') else return false
  smtp.Address.parse(text) is some(address) and address.smtp_text() == text and domain.has('.')
}

// `name` may be empty.
pub data Mailbox { name: HeaderText, address: Address }

// Reads `orders@example.com` or `Acme Orders <orders@example.com>`. The name may be in quotes.
pub fn Mailbox.parse(text: Str) -> Mailbox? {
  (written_name, some(rest)) = text.cut('<')
    else return Mailbox { name: "", address: try Address.of(text) }
  unquoted = try HeaderText.of(unquote(written_name.trim()))

  // A mail program decodes what follows =?, and may drop a space of any kind that follows a plain
  // one.
  if unquoted.contains("=?") { return none }
  words = unquoted.words().map(word => unicode.trim(word)).filter(word => word != "")
  Mailbox {
    name: try HeaderText.of(words.join(" ")),
    address: try Address.of(try rest.strip_suffix(">")),
  }
}

// In a name that's in quotes, \" stands for a quote and \\ for a backslash. Other backslashes stay.
fn unquote(name: Str) -> Text {
  inside = name.strip_prefix(`"`)?.strip_suffix(`"`) else return name
  inside.split_text(`\\`).map(part => part.replace(`\"`, `"`)).join(`\`)
}
