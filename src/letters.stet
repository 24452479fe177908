// Composes one recipient's letter. It's given their rows and nobody else's, and can reach no files.
import unicode
import ./filling { AllRows, can_fill, fill, wording }
import ./headers { Address, HeaderText }
import ./reasons { Held, Reason }
import ./rows { Row }
import ./sections { Node }
import ./template { FilePattern, Template }

pub data Letter { to: Address, subject: HeaderText, body: Text, file_names: List<HeaderText> }

pub fn compose(template: Template, rows: [Row]) -> Letter fails Held uses nothing {
  require rows.size > 0

  claim if succeeds { result.to == rows[0].cell(template.address_column) }
  claim if succeeds { has_every_value(template, rows) }
  claim if succeeds { has_wording(result.subject, result.body, template, rows) }
  claim if succeeds { are_files_of(result.file_names, template, rows) }
  claim if fails { has_flaw(template, rows) }

  // Rows with no usable address may be different people's, so nothing else is said about them.
  address = rows[0].cell(template.address_column)
  if address == "" { fail Held.because([:no_address]) }
  to = Address.of(address) else fail Held.because([:invalid_address])

  var all_rows = AllRows(rows), reasons = List<Reason>()
  subject_text = fill(template.subject, rows, edit all_rows, edit reasons)
  var body = fill(template.body, rows, edit all_rows, edit reasons)
  own_files = name_files(template.own_files, rows, edit reasons)
  shared_files = name_files(template.shared_files, rows, edit reasons)
  subject =
    HeaderText.of(unicode.trim(subject_text)) else fail Held.because(reasons + [:unsafe_subject])
  if not reasons.is_empty() { fail Held.because(reasons) }

  if not body.ends_with("\n") { body.add("\n") }
  Letter { to, subject, body, file_names: Set.of(own_files + shared_files).keys() }
}

// All that can be wrong with a recipient's own rows.
pub spec fn has_flaw(template: Template, rows: [Row]) -> Bool {
  (rows.first() is some(first) and Address.of(first.cell(template.address_column)) is none)
    or not has_every_value(template, rows)
    or (any subject: Text {
      spells(template.subject, rows, rows, subject) and HeaderText.of(subject) is none
    })
    or any name: Text {
      is_attached(name, template, rows) and HeaderText.of(name) is none
    }
}

// Whether these are the template's subject and text, filled from these rows.
pub spec fn has_wording(subject: Str, body: Str, template: Template, rows: [Row]) -> Bool {
  filled = wording(template.body, rows, rows)
  spells(template.subject, rows, rows, subject)
    and body == if filled.last() == '\n' { filled } else { filled + "\n" }
}

// Whether the nodes come to this header text, once they're filled from these rows and trimmed.
spec fn spells(nodes: [Node], rows: [Row], all_rows: [Row], trimmed: Str) -> Bool {
  any text: Text {
    text == wording(nodes, rows, all_rows) and unicode.trim(text) == trimmed
  }
}

pub spec fn has_every_value(template: Template, rows: [Row]) -> Bool {
  can_fill(template.subject, rows, rows)
    and can_fill(template.body, rows, rows)
    and can_name_files(template.own_files, rows)
    and can_name_files(template.shared_files, rows)
}

// Whether the list has each file that the template attaches for these rows once, and no other.
pub spec fn are_files_of(names: [HeaderText], template: Template, rows: [Row]) -> Bool {
  names.all_distinct(name => name)
    and (every name in names { is_attached(name, template, rows) })
    and every name: Text {
      if is_attached(name, template, rows) {
        any listed in names { listed == name }
      }
    }
}

pub spec fn is_attached(name: Str, template: Template, rows: [Row]) -> Bool {
  is_named(name, template.own_files, rows) or is_named(name, template.shared_files, rows)
}

pub spec fn is_named(name: Str, patterns: [FilePattern], rows: [Row]) -> Bool {
  name != "" and any i in 0..rows.size {
    any pattern in patterns { spells(pattern, rows[i..i + 1], rows, name) }
  }
}

pub spec fn can_name_files(patterns: [FilePattern], rows: [Row]) -> Bool {
  every i in 0..rows.size {
    every pattern in patterns { can_fill(pattern, rows[i..i + 1], rows) }
  }
}

// Fills each pattern from each row by itself, and leaves out the names that come to nothing.
fn name_files(
  patterns: [FilePattern],
  rows: [Row],
  edit reasons: List<Reason>,
) -> List<HeaderText> {
  claim reasons.size >= (old reasons).size
  claim if reasons.size == (old reasons).size { can_name_files(patterns, rows) }
  claim if reasons.size > (old reasons).size {
    not can_name_files(patterns, rows) or any name: Text {
      is_named(name, patterns, rows) and HeaderText.of(name) is none
    }
  }

  claim every name in result { is_named(name, patterns, rows) }
  claim if reasons.size == (old reasons).size {
    every name: Text {
      if is_named(name, patterns, rows) {
        any listed in result { listed == name }
      }
    }
  }

  var all_rows = AllRows(rows), names = List<HeaderText>()
  for at in 0..rows.size {
    for done, pattern in patterns {
      invariant if reasons.size == (old reasons).size {
        lists_files(names, patterns[..done], rows[at..at + 1], rows)
          and every i in 0..at { lists_files(names, patterns, rows[i..i + 1], rows) }
      }

      reason_count = reasons.size
      text = fill(pattern, rows[at..at + 1], edit all_rows, edit reasons)
      name = unicode.trim(text)
      if reasons.size > reason_count or name == "" { continue }

      if HeaderText.of(name) is some(safe) {
        names.push(safe)
      } else {
        reasons.push(:unsafe_file_name(rows[at].number))
      }
    }
  }

  names
}

// Whether the list has each name that the patterns spell from this one row.
spec fn lists_files(
  names: [HeaderText],
  patterns: [FilePattern],
  row: [Row],
  all_rows: [Row],
) -> Bool {
  every pattern in patterns {
    every name: Text {
      if name != "" and spells(pattern, row, all_rows, name) {
        any listed in names { listed == name }
      }
    }
  }
}
