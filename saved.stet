// The scores that a caller saved, for a walk to start from.
import ./fixed_point { Score, total_score }

// Why they were refused. These aren't cases of Problem, since a new one would break any caller that
// matches on it.
pub type BadSavedScores =
  | too_long    // There are more scores than nodes.
  | over_total  // They add up to more than `total_score`.

pub BadSavedScores is Shown {
  fn text(self) -> Text {
    match self {
      :too_long => "there are more saved scores than the graph has nodes"
      :over_total => "the saved scores add up to more than {total_score}"
    }
  }
}

internal spec fn can_start_from(saved: [Score], node_count: Int) -> Bool {
  saved.size <= node_count and saved.sum() <= total_score
}

// Checks the saved scores, and returns how much of the total they lack.
pub fn shortfall_of(saved: [Score], node_count: Size) -> Score fails BadSavedScores {
  claim succeeds == can_start_from(saved, node_count)
  claim if succeeds { result == total_score - saved.sum() }

  if saved.size > node_count { fail :too_long }

  // This counts down, since ten scores could overflow a sum.
  var shortfall: Score = total_score
  for score in saved {
    if score > shortfall { fail :over_total }
    shortfall -= score
  }

  shortfall
}
