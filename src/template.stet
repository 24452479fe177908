// A template file: header lines, a blank line and the body.
import unicode
import ./columns { Column }
import ./headers { HeaderText, Mailbox }
import ./sections { Node, TemplateError }

// Spells out a file's name from one row, or nothing if that row needs no file.
pub type FilePattern = List<Node>

// To find whose each file is, every row is spelled out in every way that an Attach line allows.
const max_ways_per_line = 256.0

pub data Template {
  sender: Mailbox,
  address_column: Column,
  subject: List<Node>,
  body: List<Node>,
  own_files: List<FilePattern> = [],     // Each of these files belongs to one recipient.
  shared_files: List<FilePattern> = [],  // These belong to nobody, such as the terms of sale.
}

pub fn Template.has_attachments(self) -> Bool { @own_files.size + @shared_files.size > 0 }

// There's no Cc or Bcc, since a draft is for its recipient alone.
table Field   | label: Str {
  sender      | "From"
  to          | "To"
  subject     | "Subject"
  own_file    | "Attach"
  shared_file | "Attach-Shared"
}

data HeaderLine { field: Field, value: Text, line: Int }

pub fn Template.parse(source: Str, columns: [Column]) -> Template {
  text = source.trim_prefix("\u{feff}").replace("\r\n", "\n").replace("\r", "\n")
  lines = text.lines()
  blank_at = lines.find_where(line => line.is_blank()) else lines.size
  var headers = List<HeaderLine>()
  for index, line in lines[..blank_at] { headers.push(parse_header_line(line, index + 1)) }

  subject = only(headers, :subject)
  body_at = min(blank_at + 1, lines.size)
  Template {
    sender: parse_sender(only(headers, :sender)),
    address_column: parse_address_column(only(headers, :to), columns),
    subject: sections.parse_header(subject.value, subject.line, columns),
    body: sections.parse_body(lines[body_at..], body_at + 1, columns),
    own_files: parse_file_patterns(headers, :own_file, columns),
    shared_files: parse_file_patterns(headers, :shared_file, columns),
  }
}

fn parse_header_line(text: Str, line: Int) -> HeaderLine {
  (label, rest) = text.cut(':')
  found = Field.all.first_where(field => field.label.equals_no_case_ascii(label))
  (some(field), some(written)) = (found, rest) else {
    labels = Field.all.map(known => "{known.label}:").join(" ")
    fail TemplateError { line, message: "expected one of {labels} or a blank line before the body" }
  }

  value = HeaderText.of(unicode.trim(written))
    else fail TemplateError { line, message: "a header can't have a tab or a control character" }
  HeaderLine { field, value, line }
}

fn only(headers: [HeaderLine], field: Field) -> HeaderLine {
  found = headers.filter(header => header.field == field)
  if found.get(1) is some(second) {
    fail TemplateError { line: second.line, message: "there can be only one {field.label}: line" }
  }

  found.first() else fail TemplateError { line: 1, message: "there's no {field.label}: line" }
}

fn parse_sender(header: HeaderLine) -> Mailbox {
  if not header.value.contains(`{{`) and Mailbox.parse(header.value) is some(sender) {
    return sender
  }

  fail TemplateError {
    line: header.line,
    message: "From: has to be one fixed address, as in Acme <orders@example.com>",
  }
}

fn parse_address_column(header: HeaderLine, columns: [Column]) -> Column {
  [:value(column)] = sections.parse_header(header.value, header.line, columns)
    else fail TemplateError {
      line: header.line,
      message: `To: has to be one column, as in {{email}}`,
    }

  column
}

fn parse_file_patterns(
  headers: [HeaderLine],
  field: Field,
  columns: [Column],
) -> List<FilePattern> {
  headers.filter(header => header.field == field).map(header => {
    pattern = sections.parse_header(header.value, header.line, columns)
    if field is :own_file and not sections.has_value(pattern) {
      fail TemplateError {
        line: header.line,
        message: "Attach: needs a column in the file's name. For a file that anyone may get, use Attach-Shared:",
      }
    }

    if field is :own_file and sections.count_ways(pattern) > max_ways_per_line {
      fail TemplateError {
        line: header.line,
        message: "Attach: has too many conditions side by side. Nest them, or use several Attach: lines",
      }
    }

    // Otherwise a cell could pick out a private file, and share it.
    if field is :shared_file and sections.has_value(pattern) {
      fail TemplateError {
        line: header.line,
        message: "Attach-Shared: can't have a column in the file's name, but it can have conditions",
      }
    }

    pattern
  })
}
