// The terms and lemmas that tie the sorted chunks to the one path that they're read as.
part of buckets

spec fn key_of<L: AnyLink>(link: L, bucket_of: [u32]) -> Int { bucket_of.get(link.target()) else 0 }

spec fn by_bucket<L: AnyLink>(links: [L], bucket_of: [u32], size: Int) -> [L] {
  grouped(links, link => key_of(link, bucket_of), size)
}

spec fn bucket_start<L: AnyLink>(links: [L], bucket_of: [u32], bucket: Int) -> Int {
  group_start(links, link => key_of(link, bucket_of), bucket)
}

// The links that belong in a bucket.
spec fn members<L: AnyLink>(links: [L], bucket_of: [u32], bucket: Int) -> [L] {
  links.filter(link => key_of(link, bucket_of) == bucket)
}

// The links that the chunks have in a bucket.
spec fn in_bucket<L: AnyLink>(links: [L], offsets: [List<Int>], bucket: Int) -> [L] {
  offsets.flat_map(starts => part_of(links, starts, bucket))
}

// The links between bounds k and k + 1.
spec fn part_of<L: AnyLink>(links: [L], bounds: [Int], k: Int) -> [L] {
  if 0 <= k < bounds.size - 1 and 0 <= bounds[k] <= bounds[k + 1] <= links.size {
    links[bounds[k]..bounds[k + 1]]
  } else {
    []
  }
}

spec fn is_index(bucket_of: [u32], first_nodes: [Int]) -> Bool {
  every node, bucket in bucket_of {
    bucket + 1 < first_nodes.size and first_nodes[bucket] <= node < first_nodes[bucket + 1]
  }
}

spec fn are_offsets<L: AnyLink>(
  starts: [Int],
  first: Int,
  chunk: [L],
  bucket_of: [u32],
  size: Int,
) -> Bool {
  starts.size == size
    and every bucket, start in starts { start == first + bucket_start(chunk, bucket_of, bucket) }
}

// Whether the links before `start` are just those that go to earlier nodes.
spec fn is_split_by_target<L: AnyLink>(path: [L], start: Int, node: Int) -> Bool {
  start <= path.size and every at, link in path { (at < start) == (link.target() < node) }
}

proof fn bucket_splits_path<L: AnyLink>(
  links: [L],
  first_nodes: [Int],
  bucket_of: [u32],
  bucket: Int,
) {
  require first_nodes.sorted((a, b) => a <= b), is_index(bucket_of, first_nodes)
  require 0 <= bucket < first_nodes.size, every link in links { link.target() < bucket_of.size }

  spec node = first_nodes[bucket]
  spec start = bucket_start(links, bucket_of, bucket)
  claim start == links.count(link => link.target() < node)
  claim is_split_by_target(by_bucket(links, bucket_of, first_nodes.size), start, node)

  counting_sort.groups_all(links, link => key_of(link, bucket_of), first_nodes.size)
  counting_sort.start_divides(links, link => key_of(link, bucket_of), first_nodes.size, bucket)
}

proof fn chunks_join<L: AnyLink>(
  links: [L],
  offsets: [List<Int>],
  unsorted: [L],
  bounds: [Int],
  bucket_of: [u32],
  bucket: Int,
) {
  require offsets.size < bounds.size,
    bounds[0] == 0,
    bounds.sorted((a, b) => a < b),
    bounds[offsets.size] <= unsorted.size
  require every k, starts in offsets {
    part_of(links, starts, bucket) == members(part_of(unsorted, bounds, k), bucket_of, bucket)
  }

  claim in_bucket(links, offsets, bucket)
    == members(unsorted[..bounds[offsets.size]], bucket_of, bucket)

  if offsets.size > 0 {
    spec last = offsets.size - 1
    chunks_join(links, offsets[..last], unsorted, bounds, bucket_of, bucket)
  }
}

proof fn chunk_is_in_bucket<L: AnyLink>(links: [L], offsets: [List<Int>], bucket: Int, k: Int) {
  require 0 <= k < offsets.size

  spec all = in_bucket(links, offsets, bucket)
  spec at = in_bucket(links, offsets[..k], bucket).size
  spec own = part_of(links, offsets[k], bucket)
  claim at + own.size <= all.size and all[at..at + own.size] == own

  if k < offsets.size - 1 {
    chunk_is_in_bucket(links, offsets[..offsets.size - 1], bucket, k)
  }
}
