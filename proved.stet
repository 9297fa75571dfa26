// The package's promises about two rankings or walks, and about when a ranking converges.
import ./linkrank {
  Graph, Limits, Link, Millionths, Node, Options, PieceCount, Ranking, Score, Walk, Weight,
  WeightedFavorite, WeightedLink, rank, rank_favoring, rank_favoring_from, rank_from,
}
import ./restart { are_refused, weight_of, weights_of }
import ./rules {
  Rules, are_scaled, link_order_is_ignored, saving_is_ignored, scale_is_ignored, tolerance_is_met,
}
import ./walk { has_valid_rules, rules_favoring, rules_for }

// Either kind of links.
pub type Links = plain(List<Link>) | weighted(List<WeightedLink>)

// Either kind of favorites, along with the chance of restarting.
pub type Restarts = plain(Options) | weighted(List<WeightedFavorite>, Millionths)

// Any of the four ways to start a walk or a ranking. With no saved scores, it's the usual start.
pub data Start { restarts: Restarts, saved: List<Score>? }

// The same nodes and links get the same ranking from the same start, or else none both times.
// That's whatever the number of pieces, and whatever order the links or weighted favorites are
// listed in.
pub fn rankings_repeat(
  node_count: Int,
  links: (Links, Links),
  pieces: (PieceCount?, PieceCount?),
  starts: (Start, Start),
  limits: Limits,
) -> Bool {
  claim if succeeds and links.0.is_reordered(links.1) and starts.0.is_reordered(starts.1) { result }

  a = links.0.graph(node_count, pieces.0)
  b = links.1.graph(node_count, pieces.1)
  first = starts.0.ranking(a, limits)
  second = starts.1.ranking(b, limits)
  spec (of_a, of_b) = (starts.0.rules(a), starts.1.rules(b))
  proof favorite_order_is_ignored(starts.0.restarts, starts.1.restarts, node_count)
  proof same_round(of_a, of_b, first?.rounds else 0)
  proof same_round(of_a, of_b, second?.rounds else 0)
  first == second
}

// A walk's scores can be saved after any number of rounds, and are never refused. A walk that
// starts from them gives the scores and changes that the first goes on to give, even if the first
// started from saved scores itself.
pub fn saving_changes_nothing(
  graph: Graph,
  start: Start,
  rounds_before: Size,
  rounds_after: Size,
) -> Bool {
  claim if succeeds { result }

  var first = start.walk(graph)
  run_rounds(edit first, rounds_before)
  resumed = Start { ..start, saved: first.scores() }.walk(graph) catch _ { return false }
  go_on_alike(first, resumed, rounds_after)
}

// Unless its favorites or saved scores are refused, a ranking converges if its tolerance is above
// rounding's limit and it has enough rounds.
pub fn rankings_converge(graph: Graph, start: Start, limits: Limits) -> Bool {
  spec rules = start.rules(graph)
  claim if succeeds and rules.is_sure_to_meet(limits.tolerance, limits.max_rounds) { result }

  _walk = start.walk(graph)
  proof has_valid_rules(_walk)
  proof tolerance_is_met(rules, limits.tolerance, limits.max_rounds)
  start.ranking(graph, limits) is not none
}

// No score changes in any round if the weights of each node's links are multiplied by a positive
// factor of its own, and those of all the favorites by another.
pub proof fn only_proportions_matter(
  graphs: (Graph, Graph),
  saved: [Score],
  favorites: (List<WeightedFavorite>, List<WeightedFavorite>),
  link_factors: [Int],
  factor: Int,
  restart_chance: Millionths,
  rounds: Int,
) {
  require graphs.0.node_count() == graphs.1.node_count()
  require are_scaled(graphs.0.links, graphs.1.links, link_factors)
  require factor > 0, are_multiplied(favorites.0, favorites.1, factor)

  spec a = rules_favoring(graphs.0, saved, favorites.0, restart_chance)
  spec b = rules_favoring(graphs.1, saved, favorites.1, restart_chance)
  claim a.scores_after(rounds) == b.scores_after(rounds)

  prove every node, weight in a.favorite_weights {
    b.favorite_weights[node] == factor * weight
  } by {
    weight_is_multiplied(favorites.0, favorites.1, factor, node)
  }

  scale_is_ignored(a, b, link_factors, factor, rounds)
}

// Equal weights, with each favorite listed once, give the scores of no weights in every round.
pub proof fn equal_weights_are_none(
  plain: Graph,
  weighted: Graph,
  saved: [Score],
  nodes: List<Node>,
  weights: (Weight, Weight),
  restart_chance: Millionths,
  rounds: Int,
) {
  require weights.0 > 0, weights.1 > 0, nodes.all_distinct(node => node)
  require not plain.has_weights(), weighted.node_count() == plain.node_count()
  require weighted.links == plain.links.map(link => WeightedLink { ..link, weight: weights.0 })

  spec favorites = nodes.map(node => WeightedFavorite { node, weight: weights.1 })
  spec a = rules_for(plain, saved, Options { restart_chance, favorites: :only(nodes) })
  spec b = rules_favoring(weighted, saved, favorites, restart_chance)
  claim a.scores_after(rounds) == b.scores_after(rounds)

  prove every node, weight in a.favorite_weights {
    b.favorite_weights[node] == weights.1 * weight
  } by {
    is_weighed_once(nodes, weights.1, node)
  }

  scale_is_ignored(
    a,
    b,
    range_list(0, plain.node_count()).map(_ => Int(weights.0)),
    weights.1,
    rounds,
  )
}

// Whether these are the other's links, in any order.
spec fn Links.is_reordered(self, other: Links) -> Bool {
  match self {
    :plain(links) => other is :plain(others) and is_permutation(links, others)
    :weighted(links) => other is :weighted(others) and is_permutation(links, others)
  }
}

// Whether this is the other start, with any weighted favorites in any order.
spec fn Start.is_reordered(self, other: Start) -> Bool {
  @saved == other.saved and match @restarts {
    :plain(_) => @restarts == other.restarts
    :weighted(favorites, chance) => {
      other.restarts is :weighted(others, other_chance)
        and is_permutation(favorites, others)
        and chance == other_chance
    }
  }
}

spec fn are_multiplied(a: [WeightedFavorite], b: [WeightedFavorite], factor: Int) -> Bool {
  a.size == b.size and every i, favorite in a {
    b[i].node == favorite.node and b[i].weight == factor * favorite.weight
  }
}

fn run_rounds(edit walk: Walk, rounds: Size) {
  claim identical(walk.rules(), (old walk).rules())

  for _ in 0..rounds { _ = walk.step() }
}

// Whether two walks have the same scores now, and the same scores and change in each further round.
fn go_on_alike(take first: Walk, take resumed: Walk, rounds: Size) -> Bool {
  proved require resumed.rounds == 0 and resumed.rules().is_saved_from(first.rules(), first.rounds)

  claim result

  spec (of_first, of_resumed, saved_at) = (first.rules(), resumed.rules(), first.rounds)
  proof saving_is_ignored(of_first, of_resumed, saved_at, 0)
  if first.scores() != resumed.scores() { return false }
  for done in 0..rounds {
    invariant identical(first.rules(), of_first) and first.rounds == saved_at + done
    invariant identical(resumed.rules(), of_resumed) and resumed.rounds == done

    proof saving_is_ignored(of_first, of_resumed, saved_at, done)
    if first.step() != resumed.step() or first.scores() != resumed.scores() { return false }
  }

  true
}

fn Links.graph(self, node_count: Int, pieces: PieceCount?) -> Graph {
  match self {
    :plain(links) => Graph.new(node_count, links, pieces)
    :weighted(links) => Graph.weighted(node_count, links, pieces)
  }
}

spec fn Start.rules(self, graph: Graph) -> Rules {
  match @restarts {
    :plain(options) => rules_for(graph, @saved else [], options)
    :weighted(favorites, chance) => rules_favoring(graph, @saved else [], favorites, chance)
  }
}

fn Start.walk(self, graph: Graph) -> Walk {
  from graph

  match (@restarts, @saved) {
    (:plain(options), none) => Walk.new(graph, options)
    (:plain(options), some(saved)) => Walk.new_from(graph, saved, options)
    (:weighted(favorites, chance), none) => Walk.favoring(graph, favorites, chance)
    (:weighted(favorites, chance), some(saved)) =>
      Walk.favoring_from(graph, saved, favorites, chance)
  }
}

// Returns none if the ranking is refused or doesn't converge.
fn Start.ranking(self, graph: Graph, limits: Limits) -> Ranking? {
  match (@restarts, @saved) {
    (:plain(options), none) => rank(graph, options, limits)
    (:plain(options), some(saved)) => rank_from(graph, saved, options, limits)
    (:weighted(favorites, chance), none) => rank_favoring(graph, favorites, chance, limits)
    (:weighted(favorites, chance), some(saved)) =>
      rank_favoring_from(graph, saved, favorites, chance, limits)
  } catch _ {
    return none
  }
}

proof fn same_round(a: Rules, b: Rules, round: Int) {
  claim if is_permutation(a.links, b.links) and identical(b, Rules { ..a, links: b.links }) {
    a.scores_after(round) == b.scores_after(round) and a.change_in(round) == b.change_in(round)
  } by {
    link_order_is_ignored(a, b, round - 1)
  }
}

proof fn favorite_order_is_ignored(first: Restarts, second: Restarts, node_count: Int) {
  claim if first is :weighted(a, _) and second is :weighted(b, _) and is_permutation(a, b) {
    weights_of(a, node_count) == weights_of(b, node_count)
      and are_refused(a, node_count) == are_refused(b, node_count)
  }
}

proof fn weight_is_multiplied(
  a: [WeightedFavorite],
  b: [WeightedFavorite],
  factor: Int,
  node: Int,
) {
  require are_multiplied(a, b, factor)

  claim weight_of(b, node) == factor * weight_of(a, node)

  if a.size > 0 {
    weight_is_multiplied(a[..a.size - 1], b[..a.size - 1], factor, node)
  }
}

proof fn is_weighed_once(nodes: [Node], weight: Weight, favorite: Int) {
  require nodes.all_distinct(node => node)

  claim weight_of(nodes.map(node => WeightedFavorite { node, weight }), favorite)
    == if nodes.any(node => node == favorite) { Int(weight) } else { 0 }

  if nodes.size > 0 { is_weighed_once(nodes[..nodes.size - 1], weight, favorite) }
}
