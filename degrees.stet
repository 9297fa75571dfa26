// Counts the links that leave and enter each node, and weighs those that leave it.
import parallel
import ./link { AnyLink, WeightedLink, with_weights }
import ./lookahead { links_ahead }
import ./rules { out_weight }

part proofs/degrees

// Each table is as long as the graph has nodes, so more of them cost more than they save.
const usual_tables = 4

data Degree { outgoing: u32 = 0, incoming: u32 = 0 }

// Each table counts one part of the links, so that threads can fill them side by side.
pub type Degrees {
  tables: List<List<Degree>>,
  pub readonly node_count: Size,
  pub readonly links: ProofOnly<List<WeightedLink>>,
}
  claim @tables.size > 0 and every table in @tables { table.size == @node_count }
  claim every node in 0..@node_count { are_counted(@tables, @links, node) }

pub fn Degrees.new<L: AnyLink>(node_count: Size, links: [L]) -> Degrees {
  require node_count > 0

  claim result.node_count == node_count and result.links == with_weights(links)

  // No part has so many links that a count could overflow.
  parts = max(worthwhile_tables(node_count, links.size), links.size.ceil_div(u32.max_value()))
  part_size = links.size.ceil_div(parts)
  tables = parallel.filled_by(parts, k => count(node_count, links.chunk_up_to(k, part_size)))
  spec whole = with_weights(links)
  prove parts * part_size >= links.size
  prove every k, table in tables {
    table.size == node_count and is_table_of(table, part_of(whole, part_size, k))
  }

  prove every node in 0..node_count { are_counted(tables, whole, node) } by {
    tables_add_up(:outgoing, tables, table => outgoing_in(table, node), whole, part_size, node)
    tables_add_up(:incoming, tables, table => incoming_in(table, node), whole, part_size, node)
  }

  Degrees { tables, node_count, links: proof_only(whole) }
}

fn worthwhile_tables(node_count: Size, link_count: Size) -> Int {
  (link_count / max(2 * node_count, 1 << 14)).clamp(1, usual_tables)
}

pub fn Degrees.outgoing(self, node: Int) -> Size {
  claim result == @links.count(link => link.from == node)

  @tables.sum(table => Int(table[node].outgoing))
}

// Returns where each node's incoming links start, if they're sorted by target, and then their end.
pub fn Degrees.starts(self) -> List<Size> {
  claim result.size == @node_count + 1 and result.sorted((a, b) => a < b)
  claim every node, start in result { start == @links.count(link => link.to < node) }

  var starts = parallel.filled_by(@node_count + 1, node => {
    Size(if node == 0 { 0 } else { @tables.sum(table => Int(table[node - 1].incoming)) })
  })

  var total = 0
  for node, edit start in starts {
    invariant total == @links.count(link => link.to < node - 1)
    invariant every i in 0..node {
      starts[i] == @links.count(link => link.to < i) and starts[i] <= total
    }

    invariant starts[..node].sorted((a, b) => a < b)

    proof one_more_target(@links, node - 1)
    total += start
    start = total
  }

  starts
}

fn count<L: AnyLink>(node_count: Size, links: [L]) -> List<Degree> {
  claim result.size == node_count and is_table_of(result, with_weights(links))

  var table = List.filled(node_count, Degree {})
  for at, link in links {
    if links.get(at + links_ahead) is some(later) {
      table.prefetch(later.source())
      table.prefetch(later.target())
    }

    table[link.source()].outgoing += 1
    table[link.target()].incoming += 1
  }

  table
}

// Returns the total weight of the links that leave each node.
pub fn weigh_outgoing<L: AnyLink>(node_count: Size, links: [L]) -> List<Int> {
  claim result.size == node_count
  claim every node, total in result { total == out_weight(with_weights(links), node) }

  parts = worthwhile_tables(node_count, links.size)
  part_size = links.size.ceil_div(parts)
  tables = parallel.filled_by(parts, k => weigh(node_count, links.chunk_up_to(k, part_size)))
  prove parts * part_size >= links.size
  spec whole = with_weights(links)
  prove every node in 0..node_count {
    tables.sum(table => table.get(node) else 0) == out_weight(whole, node)
  } by {
    tables_add_up(:weight, tables, table => table.get(node) else 0, whole, part_size, node)
  }

  parallel.filled_by(node_count, node => tables.sum(table => table[node]))
}

// This is kept apart from `count`. One generic loop for both takes more instructions for each link,
// and one pass for both would need tables of twice the size.
fn weigh<L: AnyLink>(node_count: Size, links: [L]) -> List<Int> {
  claim result.size == node_count and are_weights_of(result, with_weights(links))

  var table = List.filled(node_count, 0)
  for at, link in links {
    if links.get(at + links_ahead) is some(later) { table.prefetch(later.source()) }
    table[link.source()] += link.kept().value()
  }

  table
}
