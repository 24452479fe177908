// Whose each file is. A file belongs to the recipient of any row that names it on an Attach line,
// even if that recipient is held back or has no address. The line's conditions only say when a file
// is sent, and not whose it is, so they're ignored here. With a customer list, a row also names
// what it would with any of the list's rows that has its key.
import unicode
import ./filling { could_say, fill_every_way }
import ./letters { can_name_files, is_named }
import ./recipients { Grouping, key_of }
import ./sections
import ./sheet { Column, Listing, Row, cell_at }
import ./template { FilePattern, Template }

// Names that differ only in capitals, or in how an accent is stored, are one file on many disks.
fn file_key(name: Str) -> Text { unicode.name_key(name) }

fn keys_of_own_files(template: Template, row: Row) -> List<Text> {
  claim every key: Text { result.has(key) == could_name(template, row, key) }

  names = template.own_files.flat_map(pattern => fill_every_way(pattern, row))
  names.map(name => file_key(unicode.trim(name)))
}

// The first recipient to name a file, and the first row of anyone else's that names it too.
data Claimants { recipient: Text, row: Int, rival_row: Int? }

pub type Owners {
  pub readonly template: read Template,
  pub readonly grouping: read Grouping,
  pub readonly rows: [Row],
  by_file: Map<Text, Claimants>,
}
  claim every row in @rows { is_row_recorded(@by_file, @template, @grouping, row) }
  claim every key, found in @by_file { is_true(found, key, @template, @grouping, @rows) }

spec fn is_row_recorded(
  by_file: Map<Text, Claimants>,
  template: Template,
  grouping: Grouping,
  row: Row,
) -> Bool {
  every key: Text {
    if could_own(template, grouping, row, key) { is_recorded(by_file, key, key_of(row, grouping)) }
  }
}

spec fn is_recorded(by_file: Map<Text, Claimants>, key: Text, recipient: Text) -> Bool {
  by_file.get(key) is some(found) and (found.recipient == recipient or found.rival_row is not none)
}

// Whether the rows that are given as evidence really do name the file.
spec fn is_true(
  found: Claimants,
  key: Text,
  template: Template,
  grouping: Grouping,
  rows: [Row],
) -> Bool {
  (any row in rows {
    row.number == found.row
      and could_own(template, grouping, row, key)
      and key_of(row, grouping) == found.recipient
  })
    and if found.rival_row is some(number) {
      is_rival(number, key, found.recipient, template, grouping, rows)
    }
}

pub fn Owners.of_rows(template: Template, grouping: Grouping, rows: [Row]) -> Owners {
  claim identical(result.template, template)
    and identical(result.grouping, grouping)
    and result.rows == rows

  var by_file = Map<Text, Claimants>()
  record(edit by_file, template, grouping, rows)
  if grouping is :by_customer(_, some(list)) {
    for customer in recipients.group(rows, grouping) {
      for pattern in template.own_files {
        joined = join_for(pattern, customer.rows, list.rows_for(customer.key))
        record(edit by_file, template, grouping, joined)
      }
    }
  }

  Owners { template, grouping, rows, by_file }
}

fn record(edit by_file: Map<Text, Claimants>, template: Template, grouping: Grouping, rows: [Row]) {
  for row in rows {
    recipient = key_of(row, grouping)
    for key in keys_of_own_files(template, row) {
      edit found =
        by_file.get_or_insert(key, Claimants { recipient, row: row.number, rival_row: none })
      if found.recipient != recipient and found.rival_row is none { found.rival_row = row.number }
    }
  }
}

// Joins a customer's rows with each of their rows in the list. Of those that would spell the same
// names it takes one, since a number such as 0 may have thousands of rows in both files.
fn join_for(pattern: FilePattern, rows: [Row], listings: [Frozen<Listing>]) -> List<Row> {
  columns = sections.value_columns(pattern)
  own = one_of_each(rows, row => cells_in(columns, row.cells, is_listed: false))
  listed = one_of_each(listings, listing => cells_in(columns, listing.cells, is_listed: true))
  own.flat_map(row => listed.map(listing => row.joined(listing)))
}

// A row's cells in those of the columns that are in its own file.
fn cells_in(columns: [Column], cells: [Text], is_listed: Bool) -> List<Text> {
  columns.map(column => if column.is_listed == is_listed {
    "{cell_at(cells, column.index)}"
  } else {
    ""
  })
}

fn one_of_each<T: Copy>(items: [T], cells: fn(T) -> List<Text>) -> List<T> {
  items.group_by(item => cells(item)).values().map(group => group[0])
}

// Returns the number of a row that names this file and is someone else's, if there is one.
pub fn Owners.find_rival(self, name: Str, recipient: Str) -> Int? {
  claim if result is none {
    is_nobody_elses(name, recipient, @template, @grouping, @rows)
  }

  claim if result is some(number) {
    is_rival(number, unicode.name_key(name), recipient, @template, @grouping, @rows)
  }

  claim if result is not none {
    not is_nobody_elses(name, recipient, @template, @grouping, @rows)
  }

  found = try @by_file.get(file_key(name))
  if found.recipient == recipient { found.rival_row } else { found.row }
}

pub spec fn is_nobody_elses(
  name: Str,
  recipient: Str,
  template: Template,
  grouping: Grouping,
  rows: [Row],
) -> Bool {
  every row in rows {
    if could_own(template, grouping, row, unicode.name_key(name)) {
      key_of(row, grouping) == recipient
    }
  }
}

// The harm: a file that the template attaches for someone else's rows never passes as nobody
// else's.
pub proof fn is_never_sent_to_both(
  name: Text,
  recipient: Text,
  template: Template,
  grouping: Grouping,
  rows: [Row],
  others: [Row],
) {
  require every other in others {
    any row in rows {
      other == grouping.join(row) and key_of(row, grouping) != recipient
    }
  }

  require can_name_files(template.own_files, others)
  require is_named(name, template.own_files, others)
  claim not is_nobody_elses(name, recipient, template, grouping, rows)

  prove every at in 0..others.size {
    every pattern in template.own_files {
      could_say(pattern, others[at], filling.wording(pattern, others[at..at + 1], others))
    }
  } by {
    filling.could_say_its_wording(pattern, others[at..at + 1], others)
  }
}

spec fn is_rival(
  number: Int,
  key: Text,
  recipient: Str,
  template: Template,
  grouping: Grouping,
  rows: [Row],
) -> Bool {
  any row in rows {
    row.number == number
      and could_own(template, grouping, row, key)
      and key_of(row, grouping) != recipient
  }
}

// Whether the row could name the file by itself, or with any row of the list that has its key.
spec fn could_own(template: Template, grouping: Grouping, row: Row, key: Text) -> Bool {
  could_name(template, row, key) or any listing in grouping.listings(key_of(row, grouping)) {
    could_name(template, row.joined(listing), key)
  }
}

// Whether an Attach line could spell a name with this key from the row, whatever its conditions.
spec fn could_name(template: Template, row: Row, key: Text) -> Bool {
  opaque

  any pattern in template.own_files {
    any text: Text {
      could_say(pattern, row, text) and unicode.name_key(unicode.trim(text)) == key
    }
  }
}
