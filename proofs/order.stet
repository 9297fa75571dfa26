// The terms and lemmas that the sample sort is proved by.
part of order

spec fn is_in_bucket(score: Int, k: Int, limits: [Score]) -> Bool {
  (k == 0 or limits.get(k) is some(top) and score <= top)
    and (k == bucket_count - 1 or limits.get(k + 1) is some(next) and score > next)
}

// Whether the chunk has these nodes, each in its score's bucket, and there in order of number.
spec fn Chunk.holds(self, scores: [Score], first_node: Int, limits: [Score]) -> Bool {
  @nodes.size == scores.size
    and @scores.size == scores.size
    and @starts.size == bucket_count + 1
    and @starts[0] == 0
    and @starts[bucket_count] == scores.size
    and every k in 0..bucket_count {
      0 <= @starts[k] <= @starts[k + 1] <= scores.size and every at in @starts[k]..@starts[k + 1] {
        scores.get(@nodes[at] - first_node) == @scores[at]
          and is_in_bucket(@scores[at], k, limits)
          and (at == @starts[k] or @nodes[at - 1] < @nodes[at])
      }
    }
}

spec fn are_chunks_of(chunks: [Chunk], scores: [Score], size: Size, limits: [Score]) -> Bool {
  every k, chunk in chunks {
    k * size <= scores.size
      and chunk.holds(scores[k * size..min(k * size + size, scores.size)], k * size, limits)
  }
}

// How many nodes the chunks have in the buckets before k.
spec fn nodes_before(chunks: [Chunk], k: Int) -> Int {
  chunks.sum(chunk => chunk.starts.get(k) else 0)
}

proof fn all_are_in_buckets(chunks: [Chunk], scores: [Score], size: Size, limits: [Score]) {
  require are_chunks_of(chunks, scores, size, limits)

  claim nodes_before(chunks, 0) == 0
  claim nodes_before(chunks, bucket_count) == min(chunks.size * size, scores.size)

  if chunks.size > 0 {
    all_are_in_buckets(chunks[..chunks.size - 1], scores, size, limits)
  }
}

// A node's place in its chunk, and its bucket.
spec data Numbered { at: Int, bucket: u8 }

spec fn bucket_in(item: Numbered) -> Int { item.bucket }

spec fn numbered(buckets: [u8]) -> [Numbered] {
  claim result.size == buckets.size
  claim every at, item in result { item.at == at and item.bucket == buckets[at] }

  range_list(0, buckets.size).map(at => Numbered { at, bucket: buckets.get(at) else 0 })
}

proof fn stays_in_order(items: [Numbered], groups: Int) {
  require items.sorted((a, b) => a.at <= b.at)

  spec sorted = grouped(items, bucket_in, groups)
  claim every item in sorted { item.bucket < groups }
  claim every i in 1..sorted.size {
    sorted[i - 1].bucket != sorted[i].bucket or sorted[i - 1].at < sorted[i].at
  }

  if groups > 0 { stays_in_order(items, groups - 1) }
}
