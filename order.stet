// Puts nodes in order of their scores, by a sample sort.
import parallel
import ./fixed_point { Score, total_score }

// A bucket's nodes are sorted within a core's own cache.
const bucket_bits = 7
const bucket_count = 1 << bucket_bits
const chunk_size = 1 << 16

data Entry { score: Score, node: u32 }

// A chunk of nodes, sorted by bucket, and where each bucket starts.
data Chunk { nodes: List<u32>, scores: List<Score>, starts: List<Int> }

pub fn best_first(scores: [Score]) -> List<u32> {
  require scores.size <= u32.max_value()

  if scores.size > chunk_size { return sample_sort(scores, chunk_size) }
  var nodes = List.filled_by(scores.size, node => u32(node))
  nodes.sort_by_int(node => total_score - scores[node])
  nodes
}

// Every step is stable, so tied nodes stay in the order of their numbers.
fn sample_sort(scores: [Score], size: Size) -> List<u32> {
  require scores.size > 0, size > 0

  samples =
    List.filled_by(16 * bucket_count, k => scores[k * scores.size / (16 * bucket_count)]).sorted()
  limits = List.filled_by(bucket_count, k => samples[samples.size - 1 - 16 * k])
  chunks = parallel.filled_by(scores.size.ceil_div(size), k => {
    Chunk.new(scores.chunk_up_to(k, size), k * size, limits)
  })

  bounds = List.filled_by(bucket_count + 1, k => chunks.sum(chunk => chunk.starts[k]))
  var order = List<u32>.filled(scores.size, 0)
  parallel.parts(edit order, bounds, (k, edit nodes) => {
    var entries = List<Entry>()
    entries.reserve_exact(nodes.size)
    for chunk in chunks {
      for at in chunk.starts[k]..chunk.starts[k + 1] {
        entries.push(Entry { score: chunk.scores[at], node: chunk.nodes[at] })
      }
    }

    entries.sort_by_int(entry => limits[k] - entry.score)
    for i, entry in entries { nodes[i] = entry.node }
  })

  order
}

fn Chunk.new(scores: [Score], first_node: Size, limits: [Score]) -> Chunk {
  buckets = scores.map(score => bucket_of(score, limits))
  var starts = List.filled(bucket_count + 1, 0)
  for bucket in buckets { starts[bucket] += 1 }
  for k in 1..starts.size { starts[k] += starts[k - 1] }

  var nodes = List<u32>.filled(scores.size, 0), moved = List<Score>.filled(scores.size, 0)
  for i, score in reverse scores {
    edit at = starts[buckets[i]]
    at -= 1
    nodes[at] = u32(first_node + i)
    moved[at] = score
  }

  Chunk { nodes, scores: moved, starts }
}

// Finds the last of the falling limits that the score doesn't pass, with no branch.
inline fn bucket_of(score: Score, limits: [Score]) -> u8 {
  var bucket = 0
  for bit in reverse 0..bucket_bits { bucket += Int(score <= limits[bucket + (1 << bit)]) << bit }
  u8(bucket)
}
