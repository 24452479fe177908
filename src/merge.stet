// Takes each recipient in turn from their rows to a draft, or to the reasons for holding it back.
import ./drafts { Draft }
import ./letters
import ./mime { Message }
import ./reasons { Held }
import ./recipients
import ./report { Entry, Outcome, Report }
import ./sheet { Row, Sheet }
import ./template { Template }

// Passes each draft to `save` as it's made, so that only one is in memory at a time.
pub fn merge<E>(template: Template, input: Sheet, save: fn(Str, Draft) fails E) -> Report {
  var entries = List<Entry>()
  for recipient in recipients.group(input.rows, template.address_column) {
    first = recipient.rows[0]
    address = first.cell(template.address_column)
    draft = make_draft(template, recipient.rows) catch held {
      entries.push(Entry { address, rows: recipient.rows, outcome: :held(held) })
      continue
    }

    file_name = draft_file_name(first.number, address)
    save(file_name, draft)
    entries.push(Entry { address, rows: recipient.rows, outcome: :drafted(file_name) })
  }

  Report.of_entries(entries)
}

fn make_draft(template: Template, rows: [Row]) -> Draft fails Held {
  letter = letters.compose(template, rows)
  message = Message {
    sender: template.sender,
    to: letter.to,
    subject: letter.subject,
    body: letter.body,
    attachments: [],
  }

  Draft.of_message(message) catch reason { fail Held.because([reason]) }
}

// The row's number makes the name unique. The address is only there to help a reader, so it's cut
// down to what any disk allows.
fn draft_file_name(first_row: Int, address: Str) -> Text {
  var name = "{first_row.zero_pad(4)}-"
  for c in address.first_bytes(100).chars {
    is_safe = c is 'a'..='z' | 'A'..='Z' | '0'..='9' | '@' | '.' | '-' | '+'
    name.push_char(if is_safe { c } else { '_' })
  }

  "{name}.eml"
}

expect draft_file_name(7, "o'neil/x@x.test") == "0007-o_neil_x@x.test.eml"
