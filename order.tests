type SmallChunk = Int where 1 <= it <= 9

test "a sample sort orders by score, and then by number" (
  some_scores: List<Score>,
  size: SmallChunk,
) {
  scores = some_scores + [0, total_score] + some_scores
  nodes = List.filled_by(scores.size, node => u32(node))
  expect sample_sort(scores, size) == nodes.sorted_by(node => (-Int(scores[node]), node))
}
