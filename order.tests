import random
import ./linkrank

test "the order is by score, and then by number" (scores: List<Score>) {
  nodes = List.filled_by(scores.size, node => u32(node))
  expect linkrank.best_first(scores) == nodes.sorted_by(node => (-Int(scores[node]), node))
}

type Spread = scattered | few_values | all_tied | rising | falling | rare_peaks

// Above 65,536 scores, `best_first` sorts by another method, in chunks of that size.
test "a long list's order is by score, and then by number" {
  set_time_limit(120s)
  size = each(65_536, 65_537, 131_072, 200_003)
  spread = each(Spread.all)
  var rng = random.new(5)
  scores = List.filled_by(size, node => Score(match spread {
    :scattered => rng.below(total_score + 1)
    :few_values => rng.below(300)
    :all_tied => 7
    :rising => node
    :falling => total_score - node
    :rare_peaks => if node % 10_007 == 1 { total_score } else { 0 }
  }))

  nodes = List.filled_by(size, node => u32(node))
  expect linkrank.best_first(scores) == nodes.sorted_by(node => (-Int(scores[node]), node))
}

type SmallChunk = Int where 1 <= it <= 9

test "a sample sort orders by score, and then by number" (
  some_scores: List<Score>,
  size: SmallChunk,
) {
  scores = some_scores + [0, total_score] + some_scores
  nodes = List.filled_by(scores.size, node => u32(node))
  expect sample_sort(scores, size) == nodes.sorted_by(node => (-Int(scores[node]), node))
}
