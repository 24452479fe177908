part of filling

// What a row really says is among the things that it could.
pub proof fn could_say_its_wording(nodes: [Node], rows: [Row]) {
  require rows.size == 1, can_fill(nodes, rows)
  claim could_say(nodes, rows[0], wording(nodes, rows))

  if nodes.last() is some(last) {
    could_say_its_wording(nodes[..nodes.size - 1], rows)
    node_could_say_its_wording(last, rows)
    spec cut = wording(nodes[..nodes.size - 1], rows).size
    prove wording(nodes, rows)[..cut] == wording(nodes[..nodes.size - 1], rows)
    prove wording(nodes, rows)[cut..] == node_wording(last, rows)
  }
}

proof fn node_could_say_its_wording(node: Node, rows: [Row]) {
  require rows.size == 1, can_fill_node(node, rows)
  claim node_could_say(node, rows[0], node_wording(node, rows))

  match node {
    :text(_) | :value(_) => {}
    :each_row(body) => {
      prove rows[0..1] == rows
      could_say_its_wording(body, rows)
    }
    :if_all(_, then, otherwise) | :if_any(_, then, otherwise) => {
      if can_fill(then, rows) { could_say_its_wording(then, rows) }
      if can_fill(otherwise, rows) { could_say_its_wording(otherwise, rows) }
    }
  }
}
