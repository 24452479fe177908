// A row of the table, which may be joined with its customer's row in the list.
import ./columns { Column }

// `number` is the one that a spreadsheet shows beside the row. The cells are trimmed.
pub data Row {
  number: Size,
  cells: List<Text>,
  listing: Frozen<Listing>? = none,  // what this row is joined with
}

// A row of the customer list.
pub data Listing { number: Size, cells: List<Text> }

// A row has an empty cell for any column that it doesn't reach.
pub fn Row.cell(self, column: Column) -> Str {
  // The other claims all read cells through this function.
  claim every i, written in @cells {
    if i == column.index and not column.is_listed { result == written }
  }

  claim if column.is_listed {
    if @listing is some(listing) {
      every i, written in listing.cells {
        if i == column.index { result == written }
      }
    } else {
      result == ""
    }
  }

  if not column.is_listed { return cell_at(@cells, column.index) }
  if @listing is some(listing) { cell_at(listing.cells, column.index) } else { "" }
}

pub fn cell_at(cells: [Text], index: Size) -> Str {
  if index < cells.size { cells[index] } else { "" }
}

pub fn Row.joined(self, listing: Frozen<Listing>) -> Row { Row { ..self, listing } }
