// Takes each recipient in turn from their rows to a draft, or to the reasons for holding it back,
// unless they're skipped.
import ./attachments { AttachmentFolder, is_copy, was_read, was_unavailable }
import ./choosing { is_wanted }
import ./conditions { Condition }
import ./customers { has_one_address, is_known }
import ./drafts { Draft }
import ./letters { are_files_of, has_every_value, has_flaw, has_wording, is_attached }
import ./mime { Attachment, Message }
import ./owners { Owners, is_nobody_elses }
import ./reasons { Held }
import ./recipients { Grouping, Recipient, key_of }
import ./report { Entry, Report }
import ./rows { cell_at }
import ./sheet { Sheet }
import ./template { Template }

// `folder` is there if the template has attachments. `only` has the conditions of --only.
pub data Job {
  template: Template,
  input: Sheet,
  grouping: Grouping,
  folder: AttachmentFolder?,
  only: List<Condition> = [],
}
  where template.has_attachments() == (folder is not none),
    if grouping is :by_address(column) { column == template.address_column }

// Passes each draft to `save` as it's made, so that only one is in memory at a time.
pub fn merge<E>(job: Job, save: fn(Str, Draft) fails E) -> Report {
  // Each of the table's rows has exactly one line in the report, and there are no other lines.
  claim if succeeds {
    every number: Int {
      result.row_lines.count(line => line.number == number) == Int(job.input.has_row(number))
    }
  }

  // Each line has its row's recipient.
  claim if succeeds {
    every line in result.row_lines {
      any row in job.input.rows {
        key = key_of(row, job.grouping)
        row.number == line.number
          and line.key == key
          and (if job.grouping is :by_address(_) { line.address.lower_ascii() == key })
      }
    }
  }

  // It names a draft that was made for that recipient and saved, or else they were held back or
  // skipped.
  claim if succeeds {
    every line in result.row_lines {
      match line.status {
        :drafted => line.draft is some(name) and was_saved_for(line.key, name)
        :held => line.draft is none and was_held(line.key)
        :skipped => line.draft is none
      }
    }
  }

  // They're skipped exactly when there are conditions, and none of their rows meets any.
  claim if succeeds {
    every line in result.row_lines {
      (line.status is :skipped) == not is_key_wanted(line.key, job)
    }
  }

  // Each entry, from which the held recipients are listed, is true too, and has all of their rows.
  claim if succeeds {
    every entry in result.entries { is_true_entry(entry, job) }
  }

  // Nothing is saved that the report doesn't list.
  claim if succeeds {
    every save_draft(name, _, _) returned _ {
      any entry in result.entries { entry.outcome is :drafted(listed) and listed == name }
    }
  }

  // Nobody gets two drafts, or is both drafted and held back.
  claim before make_draft(_, recipient, _) {
    not was_held(recipient.key) and not was_drafted(recipient.key)
  }

  // A skipped recipient gets no draft, and isn't even checked.
  claim before make_draft(_, recipient, _) { is_key_wanted(recipient.key, job) }

  // No two drafts are saved under one name, even on a disk that ignores capitals.
  claim before save_draft(name, _, _) {
    row_in(name) is not none
      and every save_draft(earlier, _, _) returned _ { row_in(earlier) != row_in(name) }
  }

  // Those who'll be skipped own their files too, or a slip in a chosen row could send one.
  file_owners = Owners.of_rows(job.template, job.grouping, job.input.rows)
  var entries = List<Entry>()
  everyone = recipients.group(job.input.rows, job.grouping)
  for at, recipient in everyone {
    invariant every number: Int {
      entries.sum(entry => entry.rows.count(row => row.number == number))
        == everyone[..at].sum(done => done.rows.count(row => row.number == number))
    }

    invariant every save_draft(name, _, _) returned _ {
      any done in everyone[..at] { row_in(name) == done.rows[0].number }
    }

    invariant every entry in entries { is_true_entry(entry, job) }
    invariant every save_draft(name, _, _) returned _ {
      any entry in entries { entry.outcome is :drafted(listed) and listed == name }
    }

    invariant every later in everyone[at..] {
      not was_held(later.key) and not was_drafted(later.key)
    }

    first = recipient.rows[0]
    prove every done in everyone[..at] { done.rows[0].number != first.number }
    joined = job.grouping.join(first)
    (key, address) = (recipient.key, joined.cell(job.template.address_column))
    if not choosing.is_chosen(recipient.rows, job.only, job.grouping) {
      entries.push(Entry { key, address, rows: recipient.rows, outcome: :skipped })
      continue
    }

    draft = make_draft(job, recipient, file_owners) catch held {
      entries.push(Entry { key, address, rows: recipient.rows, outcome: :held(held) })
      continue
    }

    file_name = draft_file_name(first.number, address)
    save_draft(file_name, draft, save)
    entries.push(Entry { key, address, rows: recipient.rows, outcome: :drafted(file_name) })
  }

  prove every number: Int {
    job.input.rows.count(row => row.number == number) == Int(job.input.has_row(number))
  } by {
    sheet.number_is_unique(job.input.rows, number)
  }

  Report.of_entries(
    entries,
    is_by_customer: job.grouping is :by_customer(_, _),
    may_skip: not job.only.is_empty(),
  )
}

spec fn is_key_wanted(key: Text, job: Job) -> Bool {
  is_wanted(job.input.rows.filter(row => key_of(row, job.grouping) == key), job.only, job.grouping)
}

spec fn is_true_entry(entry: Entry, job: Job) -> Bool {
  key = entry.key
  entry.rows.size > 0
    and entry.address == job.grouping.join(entry.rows[0]).cell(job.template.address_column)
    and (if job.grouping is :by_address(_) { entry.address.lower_ascii() == key })
    and entry.rows == job.input.rows.filter(row => key_of(row, job.grouping) == key)
    and (entry.outcome is :skipped) == not is_key_wanted(key, job)
    and match entry.outcome {
      :drafted(name) => was_saved_for(key, name)
      :held(held) => any make_draft(_, recipient, _) failed found {
        recipient.key == key and found.reasons == held.reasons
      }
      :skipped => true
    }
}

spec fn was_saved_for(key: Text, name: Text) -> Bool {
  any make_draft(_, recipient, _) returned made {
    recipient.key == key and any save_draft(saved_as, draft, _) returned _ {
      saved_as == name and draft.bytes == made.bytes
    }
  }
}

spec fn was_drafted(key: Text) -> Bool {
  any make_draft(_, recipient, _) returned _ { recipient.key == key }
}

spec fn was_held(key: Text) -> Bool {
  any make_draft(_, recipient, _) failed _ { recipient.key == key }
}

// Claims can name this function's calls, which they can't do for a closure's.
fn save_draft<E>(name: Str, draft: Draft, save: fn(Str, Draft) fails E) { save(name, draft) }

fn make_draft(job: Job, recipient: Recipient, file_owners: Owners) -> Draft fails Held {
  proved require recipient.rows.size > 0
    and recipient.rows == job.input.rows.filter(row => key_of(row, job.grouping) == recipient.key)
  proved require file_owners.rows == job.input.rows
    and identical(file_owners.template, job.template)
    and identical(file_owners.grouping, job.grouping)

  spec own_rows = recipient.rows.map(row => job.grouping.join(row))

  // The message goes to this recipient, and its text is the template filled from their rows alone.
  claim before Draft.of_message(message) {
    (if job.grouping is :by_address(_) { message.to.lower_ascii() == recipient.key })
      and (every row in own_rows {
        message.to.lower_ascii() == row.cell(job.template.address_column).lower_ascii()
      })
      and message.sender == job.template.sender
      and has_wording(message.subject, message.body, job.template, own_rows)
  }

  // Rows that have no customer number get no draft.
  claim before Draft.of_message(_) { recipient.key != "" }

  // If there's a list, the customer has just one row in it. No other row of the list is used, and
  // an address from the list is that row's.
  claim before Draft.of_message(message) {
    if job.grouping is :by_customer(_, some(list)) {
      found = list.rows.filter(row => cell_at(row.cells, list.key_column.index) == recipient.key)
      found.size == 1
        and (every row in own_rows { row.listing is some(listing) and listing == found[0] })
        and if job.template.address_column.is_listed {
          message.to == cell_at(found[0].cells, job.template.address_column.index)
        }
    } else {
      every row in own_rows { row.listing is none }
    }
  }

  // No value is missing.
  claim before Draft.of_message(_) { has_every_value(job.template, own_rows) }

  // It has every file that the template attaches for their rows, and no other.
  claim before Draft.of_message(message) {
    are_files_of(message.attachments.map(file => file.name), job.template, own_rows)
  }

  // Each of those has the bytes that were read from the file with its name.
  claim before Draft.of_message(message) {
    every file in message.attachments { was_read(file) }
  }

  // None has the bytes of the table or the customer list.
  claim before Draft.of_message(message) {
    every file in message.attachments {
      job.folder is some(folder) and not is_copy(file.contents, folder.inputs)
    }
  }

  // No other recipient's row names any of its files.
  claim before Draft.of_message(message) {
    every file in message.attachments {
      is_nobody_elses(file.name, recipient.key, job.template, job.grouping, job.input.rows)
    }
  }

  claim if succeeds {
    any Draft.of_message(_) returned made { made.bytes == result.bytes }
  }

  // Nobody is held back without cause.
  claim if fails {
    (job.grouping is :by_customer(_, list)
        and not (is_known(recipient.key, list)
          and has_one_address(own_rows, job.template.address_column)))
      or has_flaw(job.template, own_rows)
      or (any name: Text {
        is_attached(name, job.template, own_rows)
          and (was_unavailable(name)
            or not is_nobody_elses(name, recipient.key, job.template, job.grouping, job.input.rows))
      })
      or Draft.of_message failed _
  }

  rows = recipient.rows.map(row => job.grouping.join(row))
  if job.grouping is :by_customer(_, list) {
    customers.check_number(recipient.key, list)
    customers.check_addresses(rows, job.template.address_column)
  }

  letter = letters.compose(job.template, rows)
  files: List<Attachment> = if job.folder is some(folder) {
    folder.pick(letter.file_names, recipient.key, file_owners)
  } else {
    []
  }

  message = Message {
    sender: job.template.sender,
    to: letter.to,
    subject: letter.subject,
    body: letter.body,
    attachments: files,
  }

  Draft.of_message(message) catch reason { fail Held.because([reason]) }
}

// The row's number makes the name unique. The address is only there to help a reader, so it's cut
// down to what any disk allows.
fn draft_file_name(first_row: Size, address: Str) -> Text {
  claim row_in(result) == first_row

  var name = ""
  for c in address.first_bytes(100).chars {
    is_safe = c is 'a'..='z' | 'A'..='Z' | '0'..='9' | '@' | '.' | '-' | '+'
    name.push_char(if is_safe { c } else { '_' })
  }

  proof number_reads_back(first_row, 4)
  "{first_row.zero_pad(4)}-{name}.eml"
}

// The number that a draft's name starts with.
spec fn row_in(name: [u8]) -> Int? { name[..name.find_or_end('-')].parse_digits(10) }

expect draft_file_name(7, "o'neil/x@x.test") == "0007-o_neil_x@x.test.eml"
