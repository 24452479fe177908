// Pairs a customer's rows with their rows in the list, to find all the files that they could name.
import ./columns { Column }
import ./rows { Listing, Row, cell_at }
import ./sections
import ./spellings { could_name, say_the_same }
import ./template { FilePattern, Template }

// Joins a customer's rows with each of their rows in the list, but leaves out the pairs that would
// name no more files. A number such as 0 may have thousands of rows in both.
pub fn pair_with_listings(
  template: Template,
  rows: [Row],
  listings: [Frozen<Listing>],
) -> List<Row> {
  claim every joined in result { is_pair_of(joined, rows, listings) }
  claim every row in rows {
    every listing in listings {
      every folded: Text {
        if could_name(template, row.joined(listing), folded) {
          any joined in result { could_name(template, joined, folded) }
        }
      }
    }
  }

  var pairs = List<Row>()
  for at, pattern in template.own_files {
    invariant every done in template.own_files[..at] { has_all_pairs(pairs, done, rows, listings) }

    columns = sections.value_columns(pattern)
    more = pairs_for(columns, rows, listings)
    prove every row in rows {
      every listing in listings {
        every joined in more {
          if agree_in(columns, joined, row.joined(listing)) {
            say_the_same(pattern, joined, row.joined(listing))
          }
        }
      }
    } by {
      spellings.only_values_matter(pattern, joined, row.joined(listing))
    }

    pairs.append(more)
  }

  pairs
}

pub spec fn is_pair_of(joined: Row, rows: [Row], listings: [Frozen<Listing>]) -> Bool {
  any row in rows {
    any listing in listings { joined == row.joined(listing) }
  }
}

spec fn has_all_pairs(
  pairs: [Row],
  pattern: FilePattern,
  rows: [Row],
  listings: [Frozen<Listing>],
) -> Bool {
  every row in rows {
    every listing in listings {
      any joined in pairs { say_the_same(pattern, joined, row.joined(listing)) }
    }
  }
}

// One pair for each way in which the pairs can fill these columns.
fn pairs_for(columns: [Column], rows: [Row], listings: [Frozen<Listing>]) -> List<Row> {
  claim every joined in result { is_pair_of(joined, rows, listings) }
  claim every row in rows {
    every listing in listings {
      any joined in result { agree_in(columns, joined, row.joined(listing)) }
    }
  }

  own = one_of_each(rows, row => cells_in(columns, row.cells, is_listed: false))
  listed = one_of_each(listings, listing => cells_in(columns, listing.cells, is_listed: true))
  every_pair(own, listed)
}

spec fn agree_in(columns: [Column], a: Row, b: Row) -> Bool {
  every column in columns { a.cell(column) == b.cell(column) }
}

// A row's cells in those of the columns that are in its own file.
fn cells_in(columns: [Column], cells: [Text], is_listed: Bool) -> List<Text> {
  columns.map(column => if column.is_listed == is_listed {
    "{cell_at(cells, column.index)}"
  } else {
    ""
  })
}

fn one_of_each<T: Copy>(items: [T], cells: fn(T) -> List<Text>) -> List<T> {
  claim every kept in result {
    any item in items { identical(item, kept) }
  }

  claim every item in items {
    any kept in result { cells(kept) == cells(item) }
  }

  var seen = Set<List<Text>>(), firsts = List<T>()
  for item in items {
    invariant every found in seen {
      any kept in firsts { cells(kept) == found }
    }

    if seen.add(cells(item)) { firsts.push(item) }
  }

  firsts
}

fn every_pair(rows: [Row], listings: [Frozen<Listing>]) -> List<Row> {
  claim every joined in result { is_pair_of(joined, rows, listings) }
  claim every row in rows {
    every listing in listings { result.has(row.joined(listing)) }
  }

  var pairs = List<Row>()
  for row in rows {
    for listing in listings { pairs.push(row.joined(listing)) }
  }

  pairs
}
