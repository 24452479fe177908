// Notices where one export has been added to another whose columns are in a different order.
import unicode
import ./capitals

// Whether the row starts a second export, whose cells would be read by the wrong columns' names.
pub fn starts_reordered_export(cells: [Text], names: [Text], name_keys: Set<Text>) -> Bool {
  proved require every name in names { name_keys.has(heading_key(name)) }
  claim result == reorders_names(cells, names)

  // Nearly every row is ruled out by the first cell that's tried, and ASCII ones are the quickest.
  if cells.any(cell => cell.is_ascii() and not name_keys.has(heading_key(cell))) { return false }
  if cells.any(cell => not name_keys.has(heading_key(cell))) { return false }

  differ_in_order(cells.map(cell => without_bom(cell)), names.map(name => without_bom(name)))
    or differ_in_order(cells.map(cell => heading_key(cell)), names.map(name => heading_key(name)))
}

fn differ_in_order(a: [Text], b: [Text]) -> Bool {
  claim result == is_reordering(a, b)

  a != b and a.sorted() == b.sorted()
}

pub spec fn reorders_names(cells: [Text], names: [Text]) -> Bool {
  is_reordering(cells.map(cell => without_bom(cell)), names.map(name => without_bom(name)))
    or is_reordering(cells.map(cell => heading_key(cell)), names.map(name => heading_key(name)))
}

spec fn is_reordering(a: [Text], b: [Text]) -> Bool { is_permutation(a, b) and a != b }

// An export that's been added to another still starts with its own byte-order mark.
fn without_bom(cell: Str) -> Text { unicode.trim(cell.trim_prefix("\u{feff}")) }

pub fn heading_key(cell: Str) -> Text { capitals.key(without_bom(cell)) }
