// A slow and obvious version of the walk, which shares no code with the package.
import ./link { WeightedLink }

const whole = 1_000_000_000_000_000_000

pub data Model {
  links: List<WeightedLink>,
  favorite_weights: List<Int>,
  restart_chance: Int,
  saved: List<Int> = [],
}

pub fn Model.first_scores(self) -> List<Int> {
  var scores = List.filled(@favorite_weights.size, 0)
  for node, score in @saved { scores[node] = score }
  @restart(whole - @saved.sum(), edit scores)
  scores
}

pub fn Model.next_scores(self, scores: [Int]) -> List<Int> {
  var total_weights = List.filled(scores.size, 0)
  for link in @links { total_weights[link.from] += link.weight }

  var next = List.filled(scores.size, 0), kept = scores.sum()
  for link in @links {
    if link.weight == 0 { continue }
    followed = i128(scores[link.from]) * (1_000_000 - @restart_chance)
    share = Int(followed * link.weight / (i128(1_000_000) * total_weights[link.from]))
    next[link.to] += share
    kept -= share
  }

  @restart(kept, edit next)
  next
}

fn Model.restart(self, amount: Int, edit scores: [Int]) {
  total_weight = @favorite_weights.sum()
  var left_over = amount
  for node, weight in @favorite_weights {
    part = Int(i128(amount) * weight / total_weight)
    scores[node] += part
    left_over -= part
  }

  for node, weight in @favorite_weights {
    if weight > 0 and left_over > 0 {
      scores[node] += 1
      left_over -= 1
    }
  }
}

pub fn total_change(before: [Int], after: [Int]) -> Int {
  var change = 0
  for node, score in before { change += max(score, after[node]) - min(score, after[node]) }
  change
}
