// Puts nodes in order of their scores, by a sample sort.
import parallel
import ./counting_sort { group_start, grouped, place, seen }
import ./fixed_point { Score, total_score }

part proofs/order

// A bucket's nodes are sorted within a core's own cache.
const bucket_bits = 7
const bucket_count = 1 << bucket_bits
const chunk_size = 1 << 16

data Entry { score: Score, node: u32 }

// A chunk of nodes, sorted by bucket, and where each bucket starts.
data Chunk { nodes: List<u32>, scores: List<Score>, starts: List<Int> }

// Whether these are nodes, by falling score, and in a tie by rising number.
pub spec fn is_best_first(nodes: [u32], scores: [Score]) -> Bool {
  (every node in nodes { node < scores.size }) and every j in 0..nodes.size {
    every i in 0..j {
      scores[nodes[i]] > scores[nodes[j]]
        or (scores[nodes[i]] == scores[nodes[j]] and nodes[i] < nodes[j])
    }
  }
}

pub fn best_first(scores: [Score]) -> List<u32> {
  require scores.size <= u32.max_value()

  claim result.size == scores.size and is_best_first(result, scores)

  if scores.size > chunk_size { return sample_sort(scores, chunk_size) }
  var nodes = List.filled_by(scores.size, node => u32(node))
  nodes.sort_by_int(node => total_score - scores[node])
  nodes
}

// Every step is stable, so tied nodes stay in the order of their numbers.
fn sample_sort(scores: [Score], size: Size) -> List<u32> {
  require scores.size > 0, size > 0

  claim result.size == scores.size and is_best_first(result, scores)

  samples =
    List.filled_by(16 * bucket_count, k => scores[k * scores.size / (16 * bucket_count)]).sorted()
  limits = List.filled_by(bucket_count, k => samples[samples.size - 1 - 16 * k])
  chunks = parallel.filled_by(scores.size.ceil_div(size), k => {
    Chunk.new(scores.chunk_up_to(k, size), k * size, limits)
  })

  prove limits.sorted((a, b) => a > b)
  bounds = List.filled_by(bucket_count + 1, k => chunks.sum(chunk => chunk.starts[k]))
  proof all_are_in_buckets(chunks, scores, size, limits)
  all_scores: ProofOnly<List<Score>> = proof_only(scores)
  var order = List<u32>.filled(scores.size, 0)
  parallel.parts(edit order, bounds, (k, edit nodes) => {
    invariant is_best_first(order[..bounds[k]], scores)
    invariant k == bucket_count or every node in order[..bounds[k]] { scores[node] > limits[k] }

    entries = sorted_bucket(chunks, k, limits, nodes.size, all_scores, size)
    for i, entry in entries { nodes[i] = entry.node }
  })

  order
}

// Gathers bucket k from all the chunks, and sorts it.
fn sorted_bucket(
  chunks: [Chunk],
  k: Size,
  limits: [Score],
  count: Size,
  scores: ProofOnly<List<Score>>,
  size: Size,
) -> List<Entry> {
  proved require k < bucket_count and are_chunks_of(chunks, scores, size, limits)
  claim result.size == nodes_before(chunks, k + 1) - nodes_before(chunks, k)
  claim every entry in result {
    scores.get(entry.node) == entry.score and is_in_bucket(entry.score, k, limits)
  }

  claim result.sorted((a, b) => a.score > b.score or (a.score == b.score and a.node <= b.node))

  var entries = List<Entry>()
  entries.reserve_exact(count)
  for done, chunk in chunks {
    invariant every entry in entries {
      scores.get(entry.node) == entry.score
        and is_in_bucket(entry.score, k, limits)
        and entry.node < done * size
    }

    invariant entries.sorted((a, b) => a.node <= b.node)

    for at in chunk.starts[k]..chunk.starts[k + 1] {
      invariant every entry in entries {
        entry.node < if at == chunk.starts[k] { done * size } else { chunk.nodes[at - 1] + 1 }
      }

      invariant entries.sorted((a, b) => a.node <= b.node)

      entries.push(Entry { score: chunk.scores[at], node: chunk.nodes[at] })
    }
  }

  entries.sort_by_int(entry => limits[k] - entry.score)
  entries
}

fn Chunk.new(scores: [Score], first_node: Size, limits: [Score]) -> Chunk {
  claim result.holds(scores, first_node, limits)

  buckets = scores.map(score => bucket_of(score, limits))
  spec items = numbered(buckets)
  spec sorted = grouped(items, bucket_in, bucket_count)

  var starts = List.filled(bucket_count + 1, 0)
  for i, bucket in buckets {
    invariant every k, count in starts { count == seen(items, bucket_in, k, i) }

    starts[bucket] += 1
  }

  for k in 1..starts.size {
    invariant every j, start in starts {
      start
        == if j < k {
          place(items, bucket_in, j, items.size)
        } else {
          seen(items, bucket_in, j, items.size)
        }
    }

    proof counting_sort.next_group(items, bucket_in, k - 1)
    starts[k] += starts[k - 1]
  }

  proof counting_sort.groups_all(items, bucket_in, bucket_count)
  var nodes = List<u32>.filled(scores.size, 0), moved = List<Score>.filled(scores.size, 0)
  for i, score in reverse scores {
    invariant every k, start in starts { start == place(items, bucket_in, k, i) }
    invariant every to, item in sorted {
      if to >= starts[item.bucket] {
        nodes[to] == first_node + item.at and scores.get(item.at) == moved[to]
      }
    }

    proof counting_sort.item_is_placed(items, bucket_in, bucket_count, i)
    edit at = starts[buckets[i]]
    at -= 1
    nodes[at] = u32(first_node + i)
    moved[at] = score
  }

  prove every k in 0..=bucket_count {
    every to, item in sorted { (to < starts[k]) == (item.bucket < k) }
  } by {
    counting_sort.start_divides(items, bucket_in, bucket_count, k)
  }

  prove every k in 0..bucket_count { starts[k] <= starts[k + 1] } by {
    counting_sort.next_group(items, bucket_in, k)
  }

  prove every item in sorted { buckets.get(item.at) == item.bucket }
  proof stays_in_order(items, bucket_count)
  Chunk { nodes, scores: moved, starts }
}

// Finds the last of the falling limits that the score doesn't pass, with no branch.
inline fn bucket_of(score: Score, limits: [Score]) -> u8 {
  claim result < bucket_count and is_in_bucket(score, result, limits)

  var bucket = 0
  for bit in reverse 0..bucket_bits { bucket += Int(score <= limits[bucket + (1 << bit)]) << bit }
  u8(bucket)
}
