// Composes one recipient's letter. It's given their rows and nobody else's, and can reach no files.
import unicode
import ./filling { can_fill, fill }
import ./headers { Address, HeaderText }
import ./reasons { Held, Reason }
import ./sheet { Row }
import ./template { Template }

pub data Letter { to: Address, subject: HeaderText, body: Text }

pub fn compose(template: Template, rows: [Row]) -> Letter fails Held uses nothing {
  require rows.size > 0

  claim if succeeds { result.to == rows[0].cell(template.address_column) }

  // One missing value holds back the whole letter.
  claim if succeeds {
    can_fill(template.subject, rows) and can_fill(template.body, rows)
  }

  // Rows with no usable address may be different people's, so nothing else is said about them.
  address = rows[0].cell(template.address_column)
  if address == "" { fail Held.because([:no_address]) }
  to = Address.of(address) else fail Held.because([:invalid_address])

  var reasons = List<Reason>()
  subject_text = fill(template.subject, rows, edit reasons)
  var body = fill(template.body, rows, edit reasons)
  subject =
    HeaderText.of(unicode.trim(subject_text)) else fail Held.because(reasons + [:unsafe_subject])
  if not reasons.is_empty() { fail Held.because(reasons) }

  if not body.ends_with("\n") { body.add("\n") }
  Letter { to, subject, body }
}
