// Every file name that a row could spell on an Attach line, whichever way its conditions went. This
// is only for finding whose each file is. The names that a letter attaches come from filling.stet.
import unicode
import ./columns { Column }
import ./filling { can_fill, wording }
import ./rows { Row }
import ./sections { Node, shows }
import ./template { Template }

// Names that differ only in capitals, or in how an accent is stored, are one file on many disks.
pub fn fold_name(name: Str) -> Text { unicode.name_key(name) }

pub fn folded_names_of(template: Template, row: Row) -> List<Text> {
  claim every folded: Text { result.has(folded) == could_name(template, row, folded) }

  names = template.own_files.flat_map(pattern => spell_every_way(pattern, row))
  names.map(name => fold_name(unicode.trim(name)))
}

// Whether an Attach line could spell this folded name from the row, whatever its conditions.
pub spec fn could_name(template: Template, row: Row, folded: Text) -> Bool {
  opaque

  any pattern in template.own_files {
    any text: Text {
      could_say(pattern, row, text) and unicode.name_key(unicode.trim(text)) == folded
    }
  }
}

// Returns each text that one row could fill the nodes with, whichever way their conditions went.
fn spell_every_way(nodes: [Node], row: Row) -> List<Text> {
  claim every text: List<u8> {
    could_say(nodes, row, text) == any found in result { found == text }
  }

  var texts: List<Text> = [""]
  for at, node in nodes {
    // The texts are all that the nodes so far could say.
    invariant every text: List<u8> {
      could_say(nodes[..at], row, text) == any found in texts { found == text }
    }

    texts = add_each_ending(texts, spell_node_every_way(node, row))
  }

  texts
}

fn spell_node_every_way(node: Node, row: Row) -> List<Text> {
  claim every text: List<u8> {
    node_could_say(node, row, text) == any found in result { found == text }
  }

  match node {
    :text(text) => [text]
    :value(column) => if row.cell(column) == "" { [] } else { [row.cell(column)] }
    :each_row(body) => spell_every_way(body, row)
    :if_all(_, then, otherwise) | :if_any(_, then, otherwise) =>
      spell_every_way(then, row) + spell_every_way(otherwise, row)
  }
}

fn add_each_ending(starts: [Text], endings: [Text]) -> List<Text> {
  claim every text: List<u8> {
    (any found in result { found == text }) == is_start_and_ending(text, starts, endings)
  }

  var texts = List<Text>()
  for start in starts {
    for ending in endings {
      joined = start + ending
      prove joined.bytes[..start.size] == start and joined.bytes[start.size..] == ending
      texts.push(joined)
    }
  }

  texts
}

spec fn is_start_and_ending(text: [u8], starts: [Text], endings: [Text]) -> Bool {
  any cut in 0..=text.size {
    (any start in starts { start == text[..cut] })
      and any ending in endings { ending == text[cut..] }
  }
}

// Whether some choice of branches gives this text. It never looks at a condition.
pub spec fn could_say(nodes: [Node], row: Row, text: [u8]) -> Bool {
  last = nodes.last() else return text.size == 0
  any cut in 0..=text.size {
    could_say(nodes[..nodes.size - 1], row, text[..cut]) and node_could_say(last, row, text[cut..])
  }
}

spec fn node_could_say(node: Node, row: Row, text: [u8]) -> Bool {
  match node {
    :text(words) => text == words
    :value(column) => text.size > 0 and text == row.cell(column)
    :each_row(body) => could_say(body, row, text)
    :if_all(_, then, otherwise) | :if_any(_, then, otherwise) =>
      could_say(then, row, text) or could_say(otherwise, row, text)
  }
}

// What a row really says is among the things that it could.
pub proof fn could_say_its_wording(nodes: [Node], rows: [Row], all_rows: [Row]) {
  require rows.size == 1, can_fill(nodes, rows, all_rows)
  claim could_say(nodes, rows[0], wording(nodes, rows, all_rows))

  if nodes.last() is some(last) {
    could_say_its_wording(nodes[..nodes.size - 1], rows, all_rows)
  }
}

pub spec fn say_the_same(nodes: [Node], a: Row, b: Row) -> Bool {
  every text: List<u8> { could_say(nodes, a, text) == could_say(nodes, b, text) }
}

// What a row could say depends only on its cells in the columns that the nodes show.
pub proof fn only_values_matter(nodes: [Node], a: Row, b: Row) {
  require every column: Column {
    if shows(nodes, column) { a.cell(column) == b.cell(column) }
  }

  claim say_the_same(nodes, a, b)

  if nodes.last() is some(last) {
    only_values_matter(nodes[..nodes.size - 1], a, b)
    match last {
      :text(_) | :value(_) => {}
      :each_row(body) => only_values_matter(body, a, b)
      :if_all(_, then, otherwise) | :if_any(_, then, otherwise) => {
        only_values_matter(then, a, b)
        only_values_matter(otherwise, a, b)
      }
    }
  }
}
