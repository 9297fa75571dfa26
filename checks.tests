// Compares a walk with the model, or with another walk.
import ./fixed_point { Millionths, Score, total_score }
import ./graph { Graph }
import ./link { Link, WeightedLink }
import ./model { Model, total_change }
import ./restart { Favorites, WeightedFavorite }
import ./samples { all_weighing }
import ./walk { Options, Walk }

// This is written out, so that the model doesn't take it from the package.
const usual_restart_chance = 150_000

// The model of a walk that starts with `Walk.new` or `Walk.new_from`.
pub fn model_of(
  node_count: Size,
  links: [WeightedLink],
  favorites: Favorites = :everyone,
  restart_chance: Millionths = usual_restart_chance,
  saved: [Score] = [],
) -> Model {
  nodes = match favorites {
    :everyone => List.filled_by(node_count, node => u32(node))
    :only(listed) => Set.of(listed).keys()
  }

  once_each = nodes.map(node => WeightedFavorite { node, weight: 1 })
  model_favoring(node_count, links, once_each, restart_chance, saved)
}

// The model of a walk that starts with `Walk.favoring` or `Walk.favoring_from`.
pub fn model_favoring(
  node_count: Size,
  links: [WeightedLink],
  favorites: [WeightedFavorite],
  restart_chance: Millionths = usual_restart_chance,
  saved: [Score] = [],
) -> Model {
  var favorite_weights = List.filled(node_count, 0)
  for favorite in favorites { favorite_weights[favorite.node] += favorite.weight }
  Model { links, favorite_weights, restart_chance, saved: saved.map(score => Int(score)) }
}

// Compares the starting scores with the model's, and then each round's scores and change.
pub fn expect_rounds_of(model: Model, take walk: Walk, rounds: Int = 3) {
  var scores = model.first_scores()
  expect scores_of(walk) == scores

  for round in 1..=rounds {
    next = model.next_scores(scores)
    expect walk.step() == total_change(scores, next)
    expect scores_of(walk) == next and next.sum() == total_score and walk.rounds == round
    scores = next
  }
}

// The same, for a walk with no weights and no saved scores.
pub fn expect_same_as_model(
  graph: Graph,
  links: [Link],
  favorites: Favorites = :everyone,
  restart_chance: Millionths = usual_restart_chance,
  rounds: Int = 3,
) {
  model = model_of(graph.node_count(), all_weighing(1, links), favorites, restart_chance)
  expect_rounds_of(model, Walk.new(graph, Options { restart_chance, favorites }), rounds)
}

// Compares two walks' scores at the start, and their scores and changes in four rounds.
pub fn expect_same_rounds(take a: Walk, take b: Walk) {
  expect a.scores() == b.scores()
  for _ in 0..4 {
    expect a.step() == b.step()
    expect a.scores() == b.scores()
  }
}

pub fn scores_of(walk: Walk) -> List<Int> { walk.scores().map(score => Int(score)) }

pub fn scores_after(rounds: Int, graph: Graph, options: Options = Options {}) -> List<Int> {
  var walk = Walk.new(graph, options)
  for _ in 0..rounds { _ = walk.step() }
  scores_of(walk)
}
