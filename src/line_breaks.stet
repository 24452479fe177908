// A line break is a CR or an LF. A header bars other characters too, which headers.stet gives.

pub const cr_or_lf = ascii_set("\r\n")

pub fn has_line_break(text: Str) -> Bool { text.find_in(cr_or_lf) is not none }

pub spec fn has_no_line_break(text: [u8]) -> Bool {
  every byte in text { byte != '\r' and byte != '\n' }
}
