// A slow and obvious version of the walk, which shares no code with the package.
import ./graph { Link }

const whole = 1_000_000_000_000_000_000

pub data Model { links: List<Link>, is_favorite: List<Bool>, restart_chance: Int }

pub fn Model.first_scores(self) -> List<Int> {
  var scores = List.filled(@is_favorite.size, 0)
  @restart(whole, edit scores)
  scores
}

pub fn Model.next_scores(self, scores: [Int]) -> List<Int> {
  var link_counts = List.filled(scores.size, 0)
  for link in @links { link_counts[link.from] += 1 }

  var next = List.filled(scores.size, 0), kept = scores.sum()
  for link in @links {
    followed = i128(scores[link.from]) * (1_000_000 - @restart_chance)
    share = Int(followed / (1_000_000 * link_counts[link.from]))
    next[link.to] += share
    kept -= share
  }

  @restart(kept, edit next)
  next
}

fn Model.restart(self, amount: Int, edit scores: [Int]) {
  count = @is_favorite.count(is_favorite => is_favorite)
  var left_over = amount % count
  for node, edit score in scores {
    if not @is_favorite[node] { continue }
    score += amount / count
    if left_over > 0 {
      score += 1
      left_over -= 1
    }
  }
}

pub fn total_change(before: [Int], after: [Int]) -> Int {
  var change = 0
  for node, score in before { change += max(score, after[node]) - min(score, after[node]) }
  change
}
