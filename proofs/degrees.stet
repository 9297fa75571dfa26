// The terms and lemmas that tie the tables to the links that they count.
part of degrees

// Whether the tables together count each of a node's links once.
spec fn are_counted(tables: [List<Degree>], links: [WeightedLink], node: Int) -> Bool {
  tables.sum(table => outgoing_in(table, node)) == links.count(link => link.from == node)
    and tables.sum(table => incoming_in(table, node)) == links.count(link => link.to == node)
}

spec fn outgoing_in(table: [Degree], node: Int) -> Int { table.get(node)?.outgoing else 0 }
spec fn incoming_in(table: [Degree], node: Int) -> Int { table.get(node)?.incoming else 0 }

spec fn is_table_of(table: [Degree], links: [WeightedLink]) -> Bool {
  every node in 0..table.size {
    table[node].outgoing == links.count(link => link.from == node)
      and table[node].incoming == links.count(link => link.to == node)
  }
}

proof fn tables_add_up(tables: [List<Degree>], links: [WeightedLink], part_size: Size, node: Size) {
  require every k, table in tables {
    node < table.size
      and is_table_of(
        table,
        links[min(k * part_size, links.size)..min((k + 1) * part_size, links.size)],
      )
  }

  claim are_counted(tables, links[..min(tables.size * part_size, links.size)], node)

  if tables.size > 0 {
    tables_add_up(tables[..tables.size - 1], links, part_size, node)
  }
}

proof fn one_more_target(links: [WeightedLink], node: Int) {
  claim links.count(link => link.to < node + 1)
    == links.count(link => link.to < node) + links.count(link => link.to == node)
}

spec fn are_weights_of(table: [Int], links: [WeightedLink]) -> Bool {
  every node, total in table { total == out_weight(links, node) }
}

proof fn weights_add_up(tables: [List<Int>], links: [WeightedLink], part_size: Size, node: Size) {
  require every k, table in tables {
    node < table.size
      and are_weights_of(
        table,
        links[min(k * part_size, links.size)..min((k + 1) * part_size, links.size)],
      )
  }

  claim tables.sum(table => table.get(node) else 0)
    == out_weight(links[..min(tables.size * part_size, links.size)], node)

  if tables.size > 0 {
    weights_add_up(tables[..tables.size - 1], links, part_size, node)
  }
}
