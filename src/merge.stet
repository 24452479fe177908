// Takes each recipient in turn from their rows to a draft, or to the reasons for holding it back.
import ./attachments { AttachmentFolder }
import ./drafts { Draft }
import ./letters
import ./mime { Attachment, Message }
import ./owners { Owners }
import ./reasons { Held }
import ./recipients { Recipient }
import ./report { Entry, Outcome, Report }
import ./sheet { Row, Sheet }
import ./template { Template }

// `folder` is there if the template has attachments.
pub data Job { template: Template, input: Sheet, folder: AttachmentFolder? }
  where template.has_attachments() == (folder is not none)

// Passes each draft to `save` as it's made, so that only one is in memory at a time.
pub fn merge<E>(job: Job, save: fn(Str, Draft) fails E) -> Report {
  address_column = job.template.address_column
  file_owners = Owners.of_rows(job.template, job.input.rows)
  var entries = List<Entry>()
  for recipient in recipients.group(job.input.rows, address_column) {
    first = recipient.rows[0]
    address = first.cell(address_column)
    draft = make_draft(job, recipient, file_owners) catch held {
      entries.push(Entry { address, rows: recipient.rows, outcome: :held(held) })
      continue
    }

    file_name = draft_file_name(first.number, address)
    save(file_name, draft)
    entries.push(Entry { address, rows: recipient.rows, outcome: :drafted(file_name) })
  }

  Report.of_entries(entries)
}

fn make_draft(job: Job, recipient: Recipient, file_owners: Owners) -> Draft fails Held {
  letter = letters.compose(job.template, recipient.rows)
  files: List<Attachment> = if job.folder is some(folder) {
    folder.pick(letter.file_names, recipient.key, file_owners)
  } else {
    []
  }

  message = Message {
    sender: job.template.sender,
    to: letter.to,
    subject: letter.subject,
    body: letter.body,
    attachments: files,
  }

  Draft.of_message(message) catch reason { fail Held.because([reason]) }
}

// The row's number makes the name unique. The address is only there to help a reader, so it's cut
// down to what any disk allows.
fn draft_file_name(first_row: Int, address: Str) -> Text {
  var name = "{first_row.zero_pad(4)}-"
  for c in address.first_bytes(100).chars {
    is_safe = c is 'a'..='z' | 'A'..='Z' | '0'..='9' | '@' | '.' | '-' | '+'
    name.push_char(if is_safe { c } else { '_' })
  }

  "{name}.eml"
}

expect draft_file_name(7, "o'neil/x@x.test") == "0007-o_neil_x@x.test.eml"
