// A slow and obvious version of the walk, which shares no code with the package.
import ./graph { Link }

const whole = 1_000_000_000_000_000_000

pub data Model { links: List<Link>, is_favorite: List<Bool>, restart_chance: Int }

pub fn Model.first_scores(self) -> List<Int> {
  var scores = List.filled(@is_favorite.size, 0)
  @restart(whole, edit scores)
  scores
}

pub fn Model.next_scores(self, scores: [Int]) -> List<Int> {
  var next = List.filled(scores.size, 0), kept = 0
  for node, score in scores {
    links = @links.filter(link => link.from == node)
    kept += score
    for link in links {
      share = Int(i128(score) * (1_000_000 - @restart_chance) / (1_000_000 * links.size))
      next[link.to] += share
      kept -= share
    }
  }

  @restart(kept, edit next)
  next
}

fn Model.restart(self, amount: Int, edit scores: [Int]) {
  count = @is_favorite.count(is_favorite => is_favorite)
  var left_over = amount % count
  for node, edit score in scores {
    if not @is_favorite[node] { continue }
    score += amount / count
    if left_over > 0 {
      score += 1
      left_over -= 1
    }
  }
}

pub fn total_change(before: [Int], after: [Int]) -> Int {
  var change = 0
  for node, score in before { change += max(score, after[node]) - min(score, after[node]) }
  change
}
