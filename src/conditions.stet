// A condition, as it's written after #if, #any or --only, and whether a row meets it.
import unicode
import ./capitals
import ./columns { Column }
import ./rows { Row }

pub data Condition {
  column: Column,
  folded_value: Text?,  // the `capitals.key` of the text after the =, if there is one
}

// With no =, a condition tests that the cell isn't blank.
pub fn meets(row: Row, condition: Condition) -> Bool {
  cell = row.cell(condition.column)
  folded_value = condition.folded_value else return cell != ""
  capitals.key(cell) == folded_value
}

pub data BadCondition { message: Text }

// Parses what's written after #if, #any or --only.
pub fn Condition.parse(test: Str, columns: [Column]) -> Condition {
  // A second comparison is never dropped, or taken for part of the first one's text.
  claim if succeeds { test.count("=") <= 1 }

  // A tag can't hold any of these, but a command line can.
  if unicode.trim(test) == "" or test.has('\n') or test.has('\r') or test.contains(`}}`) {
    fail BadCondition {
      message: "write a condition on one line and with no tags, as in status = late",
    }
  }

  if test.count("=") > 1 {
    fail BadCondition {
      message: "a condition makes just one comparison, so it can have only one =",
    }
  }

  (name, value) = test.cut('=')
  column = Column.named(unicode.trim(name), columns) catch e {
    fail BadCondition { message: e.message }
  }

  wanted = value else return Condition { column, folded_value: none }

  // Other template languages have these, and here they'd silently match no cell.
  compared = unicode.trim(wanted)
  if starts_with_quote(compared) or compared.contains(`{{`) {
    fail BadCondition {
      message: "write a comparison with one = and no quotes or tags, as in #if status = late",
    }
  }

  Condition { column, folded_value: capitals.key(compared) }
}

// The first and last code point of each range.
const quote_ranges: List<Int> =
  unicode.property_ranges("Quotation_Mark") else panic("Unicode has it")

fn starts_with_quote(text: Str) -> Bool {
  (first, _) = text.decode_char(0) else return false
  quote_ranges.chunks(2).any(range => range[0] <= Int(first) <= range[1])
}
