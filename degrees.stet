// Counts the links that leave and enter each node.
import parallel
import ./graph { Link }

part proofs/degrees

// Each table is as long as the graph has nodes, so more of them cost more than they save.
const usual_tables = 4

data Degree { outgoing: u32 = 0, incoming: u32 = 0 }

// Each table counts one part of the links, so that threads can fill them side by side.
pub type Degrees {
  tables: List<List<Degree>>,
  pub readonly node_count: Size,
  pub readonly links: ProofOnly<List<Link>>,
}
  claim @tables.size > 0 and every table in @tables { table.size == @node_count }
  claim every node in 0..@node_count { are_counted(@tables, @links, node) }

pub fn Degrees.new(node_count: Size, links: [Link]) -> Degrees {
  require node_count > 0

  claim result.node_count == node_count and result.links == links

  // No part has so many links that a count could overflow.
  worthwhile = (links.size / max(2 * node_count, 1 << 14)).clamp(1, usual_tables)
  parts = max(worthwhile, links.size.ceil_div(u32.max_value()))
  part_size = links.size.ceil_div(parts)
  tables = parallel.filled_by(parts, k => count(node_count, links.chunk_up_to(k, part_size)))
  prove parts * part_size >= links.size
  prove every node in 0..node_count { are_counted(tables, links, node) } by {
    tables_add_up(tables, links, part_size, node)
  }

  Degrees { tables, node_count, links: proof_only(links) }
}

pub fn Degrees.outgoing(self, node: Int) -> Size {
  claim result == @links.count(link => link.from == node)

  @tables.sum(table => Int(table[node].outgoing))
}

// Returns where each node's incoming links start, if they're sorted by target, and then their end.
pub fn Degrees.starts(self) -> List<Size> {
  claim result.size == @node_count + 1 and result.sorted((a, b) => a < b)
  claim every node, start in result { start == @links.count(link => link.to < node) }

  var starts = parallel.filled_by(@node_count + 1, node => {
    Size(if node == 0 { 0 } else { @tables.sum(table => Int(table[node - 1].incoming)) })
  })

  var total = 0
  for node, edit start in starts {
    invariant total == @links.count(link => link.to < node - 1)
    invariant every i in 0..node {
      starts[i] == @links.count(link => link.to < i) and starts[i] <= total
    }

    invariant starts[..node].sorted((a, b) => a < b)

    proof one_more_target(@links, node - 1)
    total += start
    start = total
  }

  starts
}

fn count(node_count: Size, links: [Link]) -> List<Degree> {
  claim result.size == node_count and is_table_of(result, links)

  var table = List.filled(node_count, Degree {})
  for at, link in links {
    if links.get(at + 32) is some(later) {
      table.prefetch(later.from)
      table.prefetch(later.to)
    }

    table[link.from].outgoing += 1
    table[link.to].incoming += 1
  }

  table
}
