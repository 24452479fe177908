// Whose each file is. A file belongs to the recipient of any row that names it on an Attach line,
// even if that recipient is held back or has no address. The line's conditions only say when a file
// is sent, and not whose it is, so they're ignored here. With a customer list, a row also names
// what it would with any of the list's rows that has its key.
//
// Here `key` is always a recipient's, and `folded` is a file's name after `fold_name`.
import unicode
import ./filling { wording }
import ./letters { can_name_files, is_named }
import ./pairs { is_pair_of, pair_with_listings }
import ./recipients { Grouping, Recipient, key_of }
import ./rows { Row }
import ./spellings { could_name, could_say, fold_name, folded_names_of }
import ./template { Template }

// The first recipient to name a file, and the first row of anyone else's that names it too.
data Claimants { recipient: Text, row: Int, rival_row: Int? }

pub type Owners {
  pub readonly template: read Template,
  pub readonly grouping: read Grouping,
  pub readonly rows: [Row],
  by_file: Map<Text, Claimants>,
}
  claim every row in @rows { is_recorded_with_list(@by_file, @template, @grouping, row) }
  claim every folded, found in @by_file {
    has_real_claimants(found, folded, @template, @grouping, @rows)
  }

// Whether each file is recorded that the row could name, by itself or with any of its list rows.
spec fn is_recorded_with_list(
  by_file: Map<Text, Claimants>,
  template: Template,
  grouping: Grouping,
  row: Row,
) -> Bool {
  every folded: Text {
    if could_own(template, grouping, row, folded) {
      is_recorded(by_file, folded, key_of(row, grouping))
    }
  }
}

// Whether each file is recorded that the row could name as it is, without looking in the list.
spec fn is_recorded_by_itself(
  by_file: Map<Text, Claimants>,
  template: Template,
  grouping: Grouping,
  row: Row,
) -> Bool {
  every folded: Text {
    if could_name(template, row, folded) { is_recorded(by_file, folded, key_of(row, grouping)) }
  }
}

spec fn is_recorded(by_file: Map<Text, Claimants>, folded: Text, recipient: Text) -> Bool {
  by_file.get(folded) is some(found)
    and (found.recipient == recipient or found.rival_row is not none)
}

// Whether the rows that are given as evidence really do name the file.
spec fn has_real_claimants(
  found: Claimants,
  folded: Text,
  template: Template,
  grouping: Grouping,
  rows: [Row],
) -> Bool {
  (any row in rows {
    row.number == found.row
      and could_own(template, grouping, row, folded)
      and key_of(row, grouping) == found.recipient
  })
    and if found.rival_row is some(number) {
      is_rival(number, folded, found.recipient, template, grouping, rows)
    }
}

pub fn Owners.of_rows(template: Template, grouping: Grouping, rows: [Row]) -> Owners {
  claim identical(result.template, template)
    and identical(result.grouping, grouping)
    and result.rows == rows

  // The first pass takes each row by itself, in the table's order. It's all that a row gets if
  // there's no list, or its customer isn't in it, since there's then nothing to pair it with.
  var by_file = Map<Text, Claimants>()
  record(edit by_file, template, grouping, rows, proof_only(rows))

  // The first pass can't spell a name that has one of the list's cells. The second finds those, by
  // pairing each customer's rows with each of their rows in the list.
  if grouping is :by_customer(_, some(_)) {
    everyone = recipients.group(rows, grouping)
    for at, customer in everyone {
      invariant every folded, found in by_file {
        has_real_claimants(found, folded, template, grouping, rows)
      }

      invariant every row in rows { is_recorded_by_itself(by_file, template, grouping, row) }
      invariant every done in everyone[..at] {
        every row in done.rows { is_recorded_with_list(by_file, template, grouping, row) }
      }

      joined = pair_with_listings(template, customer.rows, grouping.listings(customer.key))
      prove every row in customer.rows { rows.has(row) and key_of(row, grouping) == customer.key }
      prove every row in joined { stands_for_one_of(rows, row, template, grouping) } by {
        pair_stands_for_its_row(row, customer, template, grouping, rows)
      }

      record(edit by_file, template, grouping, joined, proof_only(rows))
    }
  }

  Owners { template, grouping, rows, by_file }
}

// Records the files that are named by `naming`, which stand for some of the table's `rows`.
fn record(
  edit by_file: Map<Text, Claimants>,
  template: Template,
  grouping: Grouping,
  naming: [Row],
  rows: ProofOnly<[Row]>,
) {
  proved require every folded, found in by_file {
    has_real_claimants(found, folded, template, grouping, rows)
  }

  proved require every row in naming { stands_for_one_of(rows, row, template, grouping) }
  claim every folded, found in by_file {
    has_real_claimants(found, folded, template, grouping, rows)
  }

  claim every row in naming { is_recorded_by_itself(by_file, template, grouping, row) }
  claim keeps_records(by_file, old by_file)

  for at, row in naming {
    invariant every done in naming[..at] {
      is_recorded_by_itself(by_file, template, grouping, done)
    }

    invariant every folded, found in by_file {
      has_real_claimants(found, folded, template, grouping, rows)
    }

    invariant keeps_records(by_file, old by_file)

    recipient = key_of(row, grouping)
    names = folded_names_of(template, row)
    for name_at, folded in names {
      invariant every done in naming[..at] {
        is_recorded_by_itself(by_file, template, grouping, done)
      }

      invariant every done in names[..name_at] { is_recorded(by_file, done, recipient) }
      invariant every other, found in by_file {
        has_real_claimants(found, other, template, grouping, rows)
      }

      invariant keeps_records(by_file, old by_file)

      prove names.has(folded) and could_name(template, row, folded)
      edit found =
        by_file.get_or_insert(folded, Claimants { recipient, row: row.number, rival_row: none })
      if found.recipient != recipient and found.rival_row is none { found.rival_row = row.number }
    }
  }
}

spec fn keeps_records(by_file: Map<Text, Claimants>, earlier: Map<Text, Claimants>) -> Bool {
  every folded: Text {
    every recipient: Text {
      if is_recorded(earlier, folded, recipient) { is_recorded(by_file, folded, recipient) }
    }
  }
}

spec fn stands_for_one_of(
  rows: [Row],
  naming: Row,
  template: Template,
  grouping: Grouping,
) -> Bool {
  any row in rows {
    row.number == naming.number
      and key_of(row, grouping) == key_of(naming, grouping)
      and every folded: Text {
        if could_name(template, naming, folded) { could_own(template, grouping, row, folded) }
      }
  }
}

proof fn pair_stands_for_its_row(
  joined: Row,
  customer: Recipient,
  template: Template,
  grouping: Grouping,
  rows: [Row],
) {
  require grouping is :by_customer(_, _)
  require every row in customer.rows { rows.has(row) and key_of(row, grouping) == customer.key }
  require is_pair_of(joined, customer.rows, grouping.listings(customer.key))
  claim stands_for_one_of(rows, joined, template, grouping)
}

// Returns the number of a row that names this file and is someone else's, if there is one.
pub fn Owners.find_rival(self, name: Str, recipient: Str) -> Int? {
  claim if result is none {
    is_nobody_elses(name, recipient, @template, @grouping, @rows)
  }

  claim if result is some(number) {
    is_rival(number, unicode.name_key(name), recipient, @template, @grouping, @rows)
  }

  claim if result is not none {
    not is_nobody_elses(name, recipient, @template, @grouping, @rows)
  }

  found = try @by_file.get(fold_name(name))
  if found.recipient == recipient { found.rival_row } else { found.row }
}

pub spec fn is_nobody_elses(
  name: Str,
  recipient: Str,
  template: Template,
  grouping: Grouping,
  rows: [Row],
) -> Bool {
  every row in rows {
    if could_own(template, grouping, row, unicode.name_key(name)) {
      key_of(row, grouping) == recipient
    }
  }
}

// The harm: a file that the template attaches for someone else's rows never passes as nobody
// else's.
pub proof fn is_never_sent_to_both(
  name: Text,
  recipient: Text,
  template: Template,
  grouping: Grouping,
  rows: [Row],
  others: [Row],
) {
  require every other in others {
    any row in rows {
      other == grouping.join(row) and key_of(row, grouping) != recipient
    }
  }

  require can_name_files(template.own_files, others)
  require is_named(name, template.own_files, others)
  claim not is_nobody_elses(name, recipient, template, grouping, rows)

  prove every at in 0..others.size {
    every pattern in template.own_files {
      could_say(pattern, others[at], wording(pattern, others[at..at + 1], others))
    }
  } by {
    spellings.could_say_its_wording(pattern, others[at..at + 1], others)
  }
}

spec fn is_rival(
  number: Int,
  folded: Text,
  recipient: Str,
  template: Template,
  grouping: Grouping,
  rows: [Row],
) -> Bool {
  any row in rows {
    row.number == number
      and could_own(template, grouping, row, folded)
      and key_of(row, grouping) != recipient
  }
}

// Whether the row could name the file by itself, or with any row of the list that has its key.
spec fn could_own(template: Template, grouping: Grouping, row: Row, folded: Text) -> Bool {
  could_name(template, row, folded) or any listing in grouping.listings(key_of(row, grouping)) {
    could_name(template, row.joined(listing), folded)
  }
}
