// The package's promise about two rankings.
import ./linkrank { Graph, Limits, Link, Options, PieceCount, Ranking, rank }
import ./rules { Rules, link_order_is_ignored }
import ./walk { rules_for }

// The same nodes and links get the same ranking, or else none both times. That's whatever the
// number of pieces, and whatever order the links are listed in.
pub fn rankings_repeat(
  node_count: Int,
  links: (List<Link>, List<Link>),
  pieces: (PieceCount?, PieceCount?),
  options: Options,
  limits: Limits,
) -> Bool {
  claim if succeeds and is_permutation(links.0, links.1) { result }

  a = Graph.new(node_count, links.0, pieces.0)
  b = Graph.new(node_count, links.1, pieces.1)
  first = ranking_of(a, options, limits)
  second = ranking_of(b, options, limits)
  proof same_round(rules_for(a, options), rules_for(b, options), first?.rounds else 0)
  proof same_round(rules_for(a, options), rules_for(b, options), second?.rounds else 0)
  first == second
}

fn ranking_of(graph: Graph, options: Options, limits: Limits) -> Ranking? {
  rank(graph, options, limits) catch _ { return none }
}

proof fn same_round(a: Rules, b: Rules, round: Int) {
  require a.favorite_weights == b.favorite_weights, a.restart_chance == b.restart_chance

  claim if is_permutation(a.links, b.links) {
    a.scores_after(round) == b.scores_after(round) and a.change_in(round) == b.change_in(round)
  } by {
    link_order_is_ignored(a, b, round - 1)
  }
}
