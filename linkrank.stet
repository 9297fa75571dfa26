// Scores a graph's nodes by how often a random walk visits them. The scores are whole numbers that
// add up to `total_score`, and are the same on every run and on any number of threads.
//
//     graph = Graph.new(3, [Link { from: 0, to: 2 }, Link { from: 1, to: 2 }])
//     best = linkrank.best_first(linkrank.rank(graph).scores)

pub module

import ./fixed_point
import ./graph as graphs
import ./link
import ./order
import ./problem
import ./restart
import ./rules { Rules }
import ./saved as saved_scores { can_start_from }
import ./walk as walks

pub type PieceCount = graphs.PieceCount

// What the scores add up to, which is 10^18.
pub const total_score = fixed_point.total_score

pub type Score = fixed_point.Score
pub type Millionths = fixed_point.Millionths
pub type Weight = fixed_point.Weight
pub type Node = link.Node
pub type Link = link.Link
pub type WeightedLink = link.WeightedLink
pub type Graph = graphs.Graph
pub type Problem = problem.Problem
pub type BadSavedScores = saved_scores.BadSavedScores
pub type Favorites = restart.Favorites
pub type WeightedFavorite = restart.WeightedFavorite
pub type Options = walks.Options
pub type Walk = walks.Walk
pub type Limits = walks.Limits
pub type NotConverged = walks.NotConverged

// Each node's score, by its number, along with the rounds that it took and the last one's change.
pub data Ranking { scores: List<Score>, rounds: Size, change: Int }

// Whether the scores are the random walk's, from its first round that's within the tolerance.
spec fn Ranking.is_first_within(self, limits: Limits, rules: Rules) -> Bool {
  @scores == rules.scores_after(@rounds)
    and @change == rules.change_in(@rounds) <= limits.tolerance
    and 1 <= @rounds <= limits.max_rounds
    and every round in 1..@rounds { rules.change_in(round) > limits.tolerance }
}

// Whether they're also one for each of the graph's nodes, and add up to the total.
spec fn Ranking.is_right(self, graph: Graph, limits: Limits, rules: Rules) -> Bool {
  @is_first_within(limits, rules)
    and @scores.size == graph.node_count()
    and @scores.sum() == total_score
}

// Whether none of the rounds that the limits allow is within the tolerance.
spec fn none_is_within(limits: Limits, rules: Rules) -> Bool {
  every round in 1..=limits.max_rounds { rules.change_in(round) > limits.tolerance }
}

// Each of the four calls below runs one kind of Walk. They make the same first two claims, and
// differ only in their `rules` and in what they refuse.

// Runs a walk until it converges. To see the scores of one that doesn't, use a Walk.
pub fn rank(graph: Graph, options: Options = Options {}, limits: Limits = Limits {}) -> Ranking
    fails Problem | NotConverged {
  spec rules = walks.rules_for(graph, [], options)
  claim if succeeds { result.is_right(graph, limits, rules) }
  claim if fails NotConverged(_) { none_is_within(limits, rules) }
  claim (fails Problem) == options.favorites.are_refused(graph.node_count())

  run(Walk.new(graph, options), limits)
}

// The same, for favorites that have weights.
pub fn rank_favoring(
  graph: Graph,
  favorites: [WeightedFavorite],
  restart_chance: Millionths = walks.usual_restart_chance,
  limits: Limits = Limits {},
) -> Ranking fails Problem | NotConverged {
  spec rules = walks.rules_favoring(graph, [], favorites, restart_chance)
  claim if succeeds { result.is_right(graph, limits, rules) }
  claim if fails NotConverged(_) { none_is_within(limits, rules) }
  claim (fails Problem) == restart.are_refused(favorites, graph.node_count())

  run(Walk.favoring(graph, favorites, restart_chance), limits)
}

// Ranks a graph from saved scores, such as an earlier ranking's, as `Walk.new_from` takes them. The
// rounds are counted from there, and there's at least one.
pub fn rank_from(
  graph: Graph,
  saved: [Score],
  options: Options = Options {},
  limits: Limits = Limits {},
) -> Ranking fails Problem | BadSavedScores | NotConverged {
  spec rules = walks.rules_for(graph, saved, options)
  claim if succeeds { result.is_right(graph, limits, rules) }
  claim if fails NotConverged(_) { none_is_within(limits, rules) }
  claim (fails Problem) == options.favorites.are_refused(graph.node_count())
  claim if not (fails Problem) {
    (fails BadSavedScores) != can_start_from(saved, graph.node_count())
  }

  run(Walk.new_from(graph, saved, options), limits)
}

// The same, for favorites that have weights.
pub fn rank_favoring_from(
  graph: Graph,
  saved: [Score],
  favorites: [WeightedFavorite],
  restart_chance: Millionths = walks.usual_restart_chance,
  limits: Limits = Limits {},
) -> Ranking fails Problem | BadSavedScores | NotConverged {
  spec rules = walks.rules_favoring(graph, saved, favorites, restart_chance)
  claim if succeeds { result.is_right(graph, limits, rules) }
  claim if fails NotConverged(_) { none_is_within(limits, rules) }
  claim (fails Problem) == restart.are_refused(favorites, graph.node_count())
  claim if not (fails Problem) {
    (fails BadSavedScores) != can_start_from(saved, graph.node_count())
  }

  run(Walk.favoring_from(graph, saved, favorites, restart_chance), limits)
}

fn run(take walk: Walk, limits: Limits) -> Ranking fails NotConverged {
  change = walk.converge(limits)
  Ranking { scores: walk.scores(), rounds: walk.rounds, change }
}

// Returns the nodes from the highest score to the lowest. In a tie, the lower number comes first.
pub fn best_first(scores: [Score]) -> List<Node> {
  require scores.size <= u32.max_value()

  claim result.size == scores.size
    and every node in 0..scores.size { result.any(each => each == node) }
  claim order.is_best_first(result, scores)

  nodes = order.best_first(scores)
  proof pigeonhole_in_range(nodes, node => Int(node), 0, scores.size)
  nodes
}
