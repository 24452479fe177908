// Whose each file is. A file belongs to the recipient of any row that names it on an Attach line,
// even if that recipient is held back or has no address. The line's conditions only say when a file
// is sent, and not whose it is, so they're ignored here.
import unicode
import ./filling { fill_every_way }
import ./recipients { key_of }
import ./sheet { Row }
import ./template { Template }

// Names that differ only in capitals, or in how an accent is stored, are one file on many disks.
fn file_key(name: Str) -> Text { unicode.name_key(name) }

fn keys_of_own_files(template: Template, row: Row) -> List<Text> {
  names = template.own_files.flat_map(pattern => fill_every_way(pattern, row))
  names.map(name => file_key(unicode.trim(name)))
}

// The first recipient to name a file, and the first row of anyone else's that names it too.
data Claimants { recipient: Text, row: Int, rival_row: Int? }

pub type Owners {
  pub readonly template: read Template,
  pub readonly rows: [Row],
  by_file: Map<Text, Claimants>,
}
  claim every row in @rows {
    every key in keys_of_own_files(@template, row) {
      is_recorded(@by_file, key, key_of(row, @template.address_column))
    }
  }

spec fn is_recorded(by_file: Map<Text, Claimants>, key: Text, recipient: Text) -> Bool {
  by_file.get(key) is some(found) and (found.recipient == recipient or found.rival_row is not none)
}

pub fn Owners.of_rows(template: Template, rows: [Row]) -> Owners {
  claim identical(result.template, template) and result.rows == rows

  var by_file = Map<Text, Claimants>()
  for row in rows {
    recipient = key_of(row, template.address_column)
    for key in keys_of_own_files(template, row) {
      edit found =
        by_file.get_or_insert(key, Claimants { recipient, row: row.number, rival_row: none })
      if found.recipient != recipient and found.rival_row is none { found.rival_row = row.number }
    }
  }

  Owners { template, rows, by_file }
}

// Returns the number of a row that names this file and is someone else's, if there is one.
pub fn Owners.find_rival(self, name: Str, recipient: Str) -> Int? {
  claim if result is none { is_nobody_elses(name, recipient, @template, @rows) }

  found = try @by_file.get(file_key(name))
  if found.recipient == recipient { found.rival_row } else { found.row }
}

pub spec fn is_nobody_elses(name: Str, recipient: Str, template: Template, rows: [Row]) -> Bool {
  every row in rows {
    if keys_of_own_files(template, row).has(file_key(name)) {
      key_of(row, template.address_column) == recipient
    }
  }
}
