// The terms and lemmas that tie the tables to the links that they count.
part of degrees

// Whether the tables together count each of a node's links once.
spec fn are_counted(tables: [List<Degree>], links: [WeightedLink], node: Int) -> Bool {
  tables.sum(table => outgoing_in(table, node)) == links.count(link => link.from == node)
    and tables.sum(table => incoming_in(table, node)) == links.count(link => link.to == node)
}

spec fn outgoing_in(table: [Degree], node: Int) -> Int { table.get(node)?.outgoing else 0 }
spec fn incoming_in(table: [Degree], node: Int) -> Int { table.get(node)?.incoming else 0 }

spec fn is_table_of(table: [Degree], links: [WeightedLink]) -> Bool {
  every node in 0..table.size {
    table[node].outgoing == links.count(link => link.from == node)
      and table[node].incoming == links.count(link => link.to == node)
  }
}

spec fn are_weights_of(table: [Int], links: [WeightedLink]) -> Bool {
  every node, total in table { total == out_weight(links, node) }
}

spec fn part_of(links: [WeightedLink], part_size: Size, k: Int) -> [WeightedLink] {
  if k < 0 { return [] }
  links[min(k * part_size, links.size)..min((k + 1) * part_size, links.size)]
}

// What a table can have for a node.
spec type Measure = outgoing | incoming | weight

spec fn Measure.of(self, links: [WeightedLink], node: Int) -> Int {
  match self {
    :outgoing => links.count(link => link.from == node)
    :incoming => links.count(link => link.to == node)
    :weight => out_weight(links, node)
  }
}

// If each table measures its own part of the links, then together they measure all those parts.
proof fn tables_add_up<T: Exact>(
  measure: Measure,
  tables: [T],
  entry: fn(T) -> Int,
  links: [WeightedLink],
  part_size: Size,
  node: Int,
) {
  require every k, table in tables {
    entry(table) == measure.of(part_of(links, part_size, k), node)
  }

  claim tables.sum(entry) == measure.of(links[..min(tables.size * part_size, links.size)], node)

  if tables.size > 0 {
    tables_add_up(measure, tables[..tables.size - 1], entry, links, part_size, node)
  }
}

proof fn one_more_target(links: [WeightedLink], node: Int) {
  claim links.count(link => link.to < node + 1)
    == links.count(link => link.to < node) + links.count(link => link.to == node)
}
