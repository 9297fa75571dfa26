// Counts the links that leave and enter each node.
import parallel
import ./graph { Link }

// Each table is as long as the graph has nodes, so more of them cost more than they save.
const usual_tables = 4

data Degree { outgoing: u32 = 0, incoming: u32 = 0 }

// Each table counts one part of the links, so that threads can fill them side by side.
pub type Degrees { tables: List<List<Degree>> }

pub fn Degrees.new(node_count: Size, links: [Link]) -> Degrees {
  require node_count > 0

  // No part has so many links that a count could overflow.
  worthwhile = (links.size / max(2 * node_count, 1 << 14)).clamp(1, usual_tables)
  parts = max(worthwhile, links.size.ceil_div(u32.max_value()))
  part_size = links.size.ceil_div(parts)
  Degrees {
    tables: parallel.filled_by(parts, k => count(node_count, links.chunk_up_to(k, part_size))),
  }
}

pub fn Degrees.outgoing(self, node: Int) -> Size { @tables.sum(table => Int(table[node].outgoing)) }

// Returns where each node's incoming links start, if they're sorted by target, and then their end.
pub fn Degrees.starts(self) -> List<Size> {
  var starts = parallel.filled_by(@tables[0].size + 1, node => {
    Size(if node == 0 { 0 } else { @tables.sum(table => Int(table[node - 1].incoming)) })
  })

  var total = 0
  for edit start in starts {
    total += start
    start = total
  }

  starts
}

fn count(node_count: Size, links: [Link]) -> List<Degree> {
  var table = List.filled(node_count, Degree {})
  for at, link in links {
    if links.get(at + 32) is some(later) {
      table.prefetch(later.from)
      table.prefetch(later.to)
    }

    table[link.from].outgoing += 1
    table[link.to].incoming += 1
  }

  table
}
