// Puts the links roughly in order of their targets, so that each band can find its own.
import parallel
import ./counting_sort { group_start, grouped, place, seen }
import ./link { AnyLink, WeightedLink, with_weights }
import ./merge_path { Cut, is_on_path }
import ./sorter { Sorter }

part proofs/buckets

// The links, with each chunk sorted in place into buckets by target. A node that's cut has a bucket
// to itself, so reading the buckets in turn puts each band's links where the merge path has them.
pub type Buckets<L: AnyLink> {
  links: List<L>,
  first_nodes: List<Int>,
  first_links: List<Int>,
  offsets: List<List<Int>>,

  // The links in the order that they're read.
  pub readonly path: ProofOnly<List<WeightedLink>>,
}
  claim @first_nodes.sorted((a, b) => a <= b) and @first_links.size == @first_nodes.size
  claim @first_links.last() == @path.size
  claim every bucket in 0..@first_links.size - 1 {
    0 <= @first_links[bucket] <= @first_links[bucket + 1] <= @path.size
      and with_weights(in_bucket(@links, @offsets, bucket))
        == @path[@first_links[bucket]..@first_links[bucket + 1]]
  }

// Whether these are where each node's incoming links start, and every link is between two nodes.
pub spec fn are_starts_of(starts: [Size], links: [WeightedLink]) -> Bool {
  (every link in links { max(link.from, link.to) < starts.size - 1 })
    and every node, start in starts { start == links.count(link => link.to < node) }
}

// Whether the links before a cut go to its node or an earlier one, and the rest to it or a later
// one.
pub spec fn divides(cut: Cut, path: [WeightedLink]) -> Bool {
  cut.links <= path.size and every at, link in path {
    if at < cut.links { link.to <= cut.nodes } else { link.to >= cut.nodes }
  }
}

// Whether reading can start or end at this cut.
pub spec fn Buckets.has_edge(self, cut: Cut) -> Bool {
  divides(cut, @path)
    and any bucket, node in @first_nodes { node == cut.nodes and @first_links[bucket] <= cut.links }
}

pub fn Buckets.new(take links: List<L>, starts: [Size], edges: [Cut]) -> Buckets<L> {
  proved require are_starts_of(starts, with_weights(links))
    and every edge in edges { is_on_path(starts, edge) }
  proved require edges.size > 1
    and edges[0].nodes == 0
    and edges[edges.size - 1].nodes == starts.size - 1

  claim is_permutation(result.path, with_weights(old links))
  claim every edge in edges { result.has_edge(edge) }

  node_count = starts.size - 1
  first_nodes = first_nodes_of(edges, node_count)
  bucket_of = index_buckets(first_nodes, node_count)
  spec unsorted = links
  spec path = by_bucket(links, bucket_of, first_nodes.size)
  offsets = sort_chunks(edit links, bucket_of, first_nodes.size)
  first_links = first_nodes.map(node => Int(starts[node]))

  proof counting_sort.groups_all(unsorted, link => key_of(link, bucket_of), first_nodes.size)
  prove every bucket, node in first_nodes {
    first_links[bucket] == bucket_start(unsorted, bucket_of, bucket)
      and is_split_by_target(path, starts[node], node)
  } by {
    bucket_splits_path(unsorted, first_nodes, bucket_of, bucket)
  }

  prove every bucket in 0..first_links.size - 1 {
    0 <= first_links[bucket] <= first_links[bucket + 1] <= path.size
      and in_bucket(links, offsets, bucket) == path[first_links[bucket]..first_links[bucket + 1]]
  } by {
    counting_sort.group_is_filter(
      unsorted,
      link => key_of(link, bucket_of),
      first_nodes.size,
      bucket,
    )
  }

  Buckets { links, first_links, first_nodes, offsets, path: proof_only(with_weights(path)) }
}

// Returns each bucket's first node, and then the number of nodes.
fn first_nodes_of(edges: [Cut], node_count: Size) -> List<Int> {
  proved require every edge in edges { edge.nodes <= node_count }

  claim result.sorted((a, b) => a <= b) and every node in result { 0 <= node <= node_count }
  claim every edge in edges {
    result.has(edge.nodes) and result.has(min(edge.nodes + 1, node_count))
  }

  var first_nodes = List<Int>()
  for edge in edges {
    first_nodes.extend([Int(edge.nodes), min(edge.nodes + 1, node_count)])
  }

  first_nodes.sort()
  first_nodes.dedup()
  first_nodes
}

// Returns each node's bucket.
fn index_buckets(first_nodes: [Int], node_count: Size) -> List<u32> {
  proved require first_nodes.first() == 0 and first_nodes.last() == node_count

  claim result.size == node_count and is_index(result, first_nodes)

  var bucket_of = List<u32>.filled(node_count, 0)
  parallel.parts(edit bucket_of, first_nodes, (k, edit nodes) => {
    invariant is_index(bucket_of[..first_nodes[k]], first_nodes)

    nodes.fill(u32(k))
  })

  bucket_of
}

// Returns where each bucket starts in each chunk.
fn sort_chunks<L: AnyLink>(edit links: [L], bucket_of: [u32], size: Size) -> List<List<Int>> {
  proved require size > 0 and every bucket in bucket_of { bucket < size }

  claim every bucket in 0..size - 1 {
    in_bucket(links, result, bucket) == members(old links, bucket_of, bucket)
  }

  chunk_size = max(1 << 16, 16 * size)
  bounds = List.filled_by(links.size.ceil_div(chunk_size) + 1, k => min(k * chunk_size, links.size))
  prove bounds[0] == 0 and bounds[bounds.size - 1] == links.size and bounds.sorted((a, b) => a < b)
  spec unsorted = links
  offsets = parallel.map_parts(edit links, bounds, (k, edit chunk) => {
    invariant every at in bounds[k]..links.size { links[at] == unsorted[at] }
    invariant every done in 0..k {
      part_of(links, bounds, done) == by_bucket(part_of(unsorted, bounds, done), bucket_of, size)
    }

    prove chunk == part_of(unsorted, bounds, k)
    sort_chunk(edit chunk, bucket_of, size).map(at => bounds[k] + at)
  })

  prove every k, starts in offsets {
    are_offsets(starts, bounds[k], part_of(unsorted, bounds, k), bucket_of, size)
  }

  prove every bucket in 0..size - 1 {
    in_bucket(links, offsets, bucket) == members(unsorted, bucket_of, bucket)
  } by {
    prove every k, starts in offsets {
      part_of(links, starts, bucket) == members(part_of(unsorted, bounds, k), bucket_of, bucket)
    } by {
      counting_sort.group_is_filter(
        part_of(unsorted, bounds, k),
        link => key_of(link, bucket_of),
        size,
        bucket,
      )
    }

    chunks_join(links, offsets, unsorted, bounds, bucket_of, bucket)
  }

  offsets
}

// Returns where each bucket starts.
fn sort_chunk<L: AnyLink>(edit chunk: [L], bucket_of: [u32], size: Size) -> List<Int> {
  proved require size > 0 and every bucket in bucket_of { bucket < size }

  claim chunk == by_bucket(old chunk, bucket_of, size)
    and are_offsets(result, 0, old chunk, bucket_of, size)

  unsorted = copy chunk
  keys = unsorted.map(link => bucket_of[link.target()])
  var next = List.filled(size, 0)
  for i, key in keys {
    invariant every k, count in next {
      count == seen(unsorted, link => key_of(link, bucket_of), k, i)
    }

    next[key] += 1
  }

  for k in 1..size {
    invariant every j in 0..k {
      next[j] == place(unsorted, link => key_of(link, bucket_of), j, keys.size)
    }

    invariant every j in k..size {
      next[j] == seen(unsorted, link => key_of(link, bucket_of), j, keys.size)
    }

    proof counting_sort.next_group(unsorted, link => key_of(link, bucket_of), k - 1)
    next[k] += next[k - 1]
  }

  proof counting_sort.groups_all(unsorted, link => key_of(link, bucket_of), size)
  for i, moved in reverse unsorted {
    invariant every k, start in next {
      start == place(unsorted, link => key_of(link, bucket_of), k, i)
    }

    invariant every to, link in by_bucket(unsorted, bucket_of, size) {
      to < next[key_of(link, bucket_of)] or chunk[to] == link
    }

    proof counting_sort.item_is_placed(unsorted, link => key_of(link, bucket_of), size, i)
    edit at = next[keys[i]]
    at -= 1
    chunk[at] = moved
  }

  next
}

// Gives the sorter the links between two cuts, some at a time.
pub inline fn Buckets.feed(self, start: Cut, end: Cut, edit sorter: Sorter<L.Kept>) {
  proved require @has_edge(start) and start.links <= end.links <= @path.size
  proved require sorter.expected == @path[start.links..end.links] and sorter.added == 0

  claim sorter.expected == old sorter.expected and sorter.added == sorter.expected.size

  for bucket in @first_nodes.partition_point(node => node < start.nodes)..@first_nodes.size - 1 {
    invariant sorter.added == max(0, min(@first_links[bucket], end.links) - start.links)

    var at = @first_links[bucket]
    if at >= end.links { break }
    for k, offsets in @offsets {
      invariant at == @first_links[bucket] + in_bucket(@links, @offsets[..k], bucket).size
      invariant sorter.added == max(0, min(at, end.links) - start.links)

      // A chunk may have only a few of a bucket's links, so this looks past the next one.
      if @offsets.get(k + 2) is some(later) { @links.prefetch(later[bucket]) }
      links = @links[offsets[bucket]..offsets[bucket + 1]]
      prove at + links.size <= @path.size and with_weights(links) == @path[at..at + links.size] by {
        chunk_is_in_bucket(@links, @offsets, bucket, k)
      }

      sorter.add(
        links[(start.links - at).clamp(0, links.size)..(end.links - at).clamp(0, links.size)]
      )
      at += links.size
    }
  }
}
