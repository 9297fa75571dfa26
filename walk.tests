import random
import ./band { min_direct_links }
import ./bundles { max_run_links }
import ./checks {
  expect_rounds_of, expect_same_as_model, expect_same_rounds, model_favoring, model_of,
  scores_after, scores_of,
}
import ./fixed_point { Weight }
import ./samples {
  Picks, Sample, all_weighing, any_scores, edge_nodes, favorites_of, from_block, links_of, only,
  percents, scattered, star, weighted_links_of, with_any_weights,
}

test "a round follows links, and restarts the rest at the favorite" {
  graph = Graph.new(4, links_of([(0, 1), (0, 2), (3, 0)]))
  options = Options { restart_chance: 200_000, favorites: :only([0]) }
  tenth = total_score / 10
  expect scores_after(0, graph, options) == [total_score, 0, 0, 0]
  expect scores_after(1, graph, options) == [2 * tenth, 4 * tenth, 4 * tenth, 0]

  // Nodes 1 and 2 are dead ends, so all that they had goes back to the favorite.
  expect scores_after(2, graph, options) == [84, 8, 8, 0].map(n => n * (total_score / 100))
}

test "the unit that's lost to rounding goes to the favorite" {
  graph = Graph.new(4, links_of([(0, 1), (0, 2), (0, 3)]))
  third = 333_333_333_333_333_333
  options = Options { restart_chance: 0, favorites: :only([0]) }
  expect scores_after(1, graph, options) == [1, third, third, third]
}

test "a repeated link counts twice, and a link to itself counts" {
  graph = Graph.new(3, links_of([(0, 1), (0, 1), (0, 2), (0, 0)]))
  quarter = total_score / 4
  options = Options { restart_chance: 0, favorites: :only([0]) }
  expect scores_after(1, graph, options) == [quarter, 2 * quarter, quarter]
}

test "a lone node keeps the whole score" {
  expect scores_after(3, Graph.new(1, links_of([(0, 0)]).repeat(each(0, 1, 3)))) == [total_score]
}

test "favorites have to be nodes, and there has to be one" {
  graph = Graph.new(3, [])
  expect Walk.new(graph, Options { favorites: :only([]) }) fails :no_favorites
  expect Walk.new(graph, Options { favorites: :only([2, 3]) }) fails :bad_favorite(3)
}

test "a hub gets the same score wherever it's cut" {
  links = star(12, each(0, 5, 11))
  whole = scores_after(3, Graph.new(12, links, 1))
  expect scores_after(3, Graph.new(12, links, each(2..=35))) == whole
}

type SomePieces = Int where 1 <= it <= 50

test "every round agrees with the model" (
  sample: Sample,
  picks: Picks,
  restart_chance: Millionths,
  pieces: SomePieces,
) {
  favorites = picks.among(sample.node_count)
  graph = Graph.new(sample.node_count, sample.links(), pieces)
  expect_same_as_model(graph, sample.links(), favorites, restart_chance, rounds: 6)
}

test "the order of the links doesn't matter" (sample: Sample, seed: u64, pieces: SomePieces) {
  var shuffled = sample.links(), rng = random.new(seed)
  rng.shuffle(edit shuffled)
  expected = scores_after(4, Graph.new(sample.node_count, sample.links()))
  expect scores_after(4, Graph.new(sample.node_count, shuffled, pieces)) == expected
}

test "a node with more links than a byte can count sends equal shares" {
  count = each(254, 255, 256, 300)
  graph = Graph.new(count + 1, star(count + 1, 0))
  scores = scores_after(1, graph, Options { restart_chance: 0, favorites: :only([0]) })
  expect scores == [total_score % count] + List.filled(count, total_score / count)
}

test "links between blocks agree with the model" {
  set_time_limit(120s)
  last = 65_540
  links = links_of([(0, last), (1, last), (last, 0), (last, 65_535), (65_535, 65_536), (65_536, 1)])
  expect_same_as_model(Graph.new(last + 1, links, 3), links)
}

test "a graph that ends at or beside a block's edge agrees with the model" {
  set_time_limit(120s)
  node_count = each(1, 2) * block_size + each(-1, 0, 1)
  links = scattered(node_count, 20_000, 1)
  graph = Graph.new(node_count, links, each(1, 8))
  expect_same_as_model(graph, links)
  expect_same_as_model(graph, links, only(edge_nodes(node_count)))
}

test "a giant node at a block's edge agrees with the model" {
  set_time_limit(120s)
  node_count = 2 * block_size
  hub = each(0, block_size - 1, block_size, node_count - 1)
  links = star(node_count, hub) + scattered(node_count, 20_000, 2)
  graph = Graph.new(node_count, links, 16)
  expect graph.bands.any(band => band.start.nodes == hub and band.end.nodes == hub)
  expect_same_as_model(graph, links)
  expect_same_as_model(graph, links, only(edge_nodes(node_count)))
}

test "a piece that ends at or beside a block's edge agrees with the model" {
  set_time_limit(120s)
  offset = each(-1, 0, 1)
  links = links_of([(0, block_size - 1), (block_size - 1, block_size)]).repeat(3)
  graph = Graph.new(2 * (block_size + offset), links, 2)
  expect graph.piece_sizes()[0] == block_size + 3 + offset
  expect_same_as_model(graph, links, only(edge_nodes(graph.node_count())))
}

test "runs at their limits agree with the model, whether they're direct or relayed" {
  set_time_limit(120s)
  count = each(max_run_links, min_direct_links) + each(-1, 0, 1)

  // One target fills its bundles, 1,500 get bundles of several sizes, and the most get a link each.
  targets = List.filled_by(each(1, 1500, count), k => block_size + k)

  // The links within the first block give its nodes different scores, so a wrong source shows.
  links = from_block(0, count, targets) + scattered(block_size, 20_000, 3)
  graph = Graph.new(block_size + targets.size, links, 1)
  runs = count.ceil_div(max_run_links)
  expect (graph.bands[1].direct.size, graph.bands[1].relayed.size)
    == if count < min_direct_links { (0, runs) } else { (runs, 0) }

  expect_same_as_model(graph, links)
}

test "a block that has several relays agrees with the model" {
  set_time_limit(120s)
  node_count = 2 * block_size
  block = each(0, 1)
  targets = List.filled_by(5000, k => (1 - block) * block_size + 13 * k)
  links = from_block(block, 100_000, targets) + scattered(node_count, 20_000, 5)
  graph = Graph.new(node_count, links, each(12, 100))
  expect graph.relays[block].size > 4
  expect_same_as_model(graph, links)
}

type SeveralBlocks = Int where block_size < it <= 3 * block_size

test "generated graphs of several blocks agree with the model" (
  node_count: SeveralBlocks,
  seed: u64,
  picks: Picks,
  restart_chance: Millionths,
  pieces: SomePieces,
) {
  set_time_limit(120s)
  links = scattered(node_count, 20_000, seed) + from_block(0, 40_000, [node_count - 1])
  favorites = picks.among(node_count)
  expect_same_as_model(Graph.new(node_count, links, pieces), links, favorites, restart_chance)
}

test "weighted favorites divide the score at the start, and in a round" {
  graph = Graph.new(4, [])
  var walk = Walk.favoring(graph, favorites_of([(3, 2), (0, 0), (1, 1), (2, 2), (3, 2)]))
  expected = [0, 142_857_142_857_142_858, 285_714_285_714_285_714, 571_428_571_428_571_428]
  expect scores_of(walk) == expected
  expect walk.step() == 0
  expect scores_of(walk) == expected
}

test "weighted favorites have to be nodes, and one has to weigh something" {
  graph = Graph.new(3, [])
  expect Walk.favoring(graph, []) fails :no_favorites
  expect Walk.favoring(graph, favorites_of([(0, 0), (1, 0)])) fails :no_favorites
  expect Walk.favoring(graph, favorites_of([(0, 4), (3, 0)])) fails :bad_favorite(3)
  expect Walk.favoring(graph, favorites_of([(3, 0)])) fails :bad_favorite(3)
}

test "every round with weighted favorites agrees with the model" (
  sample: Sample,
  picks: List<(u8, Weight)>,
  restart_chance: Millionths,
  pieces: SomePieces,
) {
  favorites =
    favorites_of(picks.map(((pick, weight)) => (Int(pick) % sample.node_count, Int(weight))))
  graph = Graph.new(sample.node_count, sample.links(), pieces)
  if favorites.all(favorite => favorite.weight == 0) {
    expect Walk.favoring(graph, favorites, restart_chance) fails :no_favorites
    return
  }

  model =
    model_favoring(sample.node_count, all_weighing(1, sample.links()), favorites, restart_chance)
  expect_rounds_of(model, Walk.favoring(graph, favorites, restart_chance), rounds: 6)
}

test "weighted favorites all over several blocks agree with the model" {
  set_time_limit(120s)
  node_count = 2 * block_size + 1
  links = scattered(node_count, 20_000, 6)
  favorites =
    favorites_of(List.filled_by(node_count, node => (node, node % 3 * (node * 7919 % 500_001))))
  graph = Graph.new(node_count, links, 7)
  model = model_favoring(node_count, all_weighing(1, links), favorites)
  expect_rounds_of(model, Walk.favoring(graph, favorites.reversed()))
}

// The scores after one round on three nodes, with node 0 as the only favorite.
fn first_round(links: [(Int, Int, Int)]) -> List<Int> {
  scores_after(1, Graph.weighted(3, weighted_links_of(links)), Options { favorites: :only([0]) })
}

test "a round divides a score by its links' weights" {
  graph = Graph.weighted(3, weighted_links_of([(0, 1, 3), (0, 2, 1)]))
  var walk = Walk.new(graph, Options { restart_chance: 200_000, favorites: :only([0]) })
  expect walk.step() == 1_600_000_000_000_000_000
  expect scores_of(walk) == [2, 6, 2].map(tenths => tenths * (total_score / 10))
}

test "each weighted link is rounded once, by itself" {
  expected = [150_000_000_000_000_001, 242_857_142_857_142_857, 607_142_857_142_857_142]
  expect first_round([(0, 1, 2), (0, 2, 5)]) == expected
  expect first_round([(0, 1, 400_000), (0, 2, 1_000_000)]) == expected
  expect first_round([(0, 1, 1), (0, 1, 1), (0, 2, 5)])
    == [150_000_000_000_000_002, 242_857_142_857_142_856, 607_142_857_142_857_142]
}

test "a link of weight 0 is counted, and carries nothing" {
  graph = Graph.weighted(3, weighted_links_of([(0, 1, 0), (1, 0, 7), (1, 2, 0)]))
  expect graph.link_count() == 3 and graph.piece_sizes().sum() == 6
  expect scores_after(1, graph)
    == [522_222_222_222_222_222, 238_888_888_888_888_889, 238_888_888_888_888_889]
}

test "a node's links can weigh more than 32 bits hold" {
  links = weighted_links_of([(0, 1, 1_000_000)]).repeat(5000) + weighted_links_of([(0, 2, 1)])
  expect scores_after(1, Graph.weighted(3, links, each(1, 7)), Options { favorites: :only([0]) })
    == [150_000_000_000_000_001, 849_999_999_830_000_000, 169_999_999]
}

test "every round with weighted links agrees with the model" (
  sample: Sample,
  seed: u64,
  favorite: (u8, Weight),
  restart_chance: Millionths,
  pieces: SomePieces,
) {
  links = with_any_weights(sample.links(), seed)
  graph = Graph.weighted(sample.node_count, links, pieces)
  for_everyone = model_of(sample.node_count, links, :everyone, restart_chance)
  expect_rounds_of(for_everyone, Walk.new(graph, Options { restart_chance }), rounds: 6)

  var favorites = favorites_of(List.filled_by(sample.node_count, node => (node, 1)))
  favorites[Int(favorite.0) % sample.node_count].weight = max(favorite.1, 1)
  for_favorites = model_favoring(sample.node_count, links, favorites, restart_chance)
  expect_rounds_of(for_favorites, Walk.favoring(graph, favorites, restart_chance), rounds: 6)
}

test "weighted graphs of several blocks agree with the model, with a giant at a block's edge" {
  set_time_limit(120s)
  node_count = 2 * block_size + each(-1, 0, 1)
  hub = each(block_size - 1, block_size)
  links = with_any_weights(star(node_count, hub) + scattered(node_count, 20_000, 7), 8)
  graph = Graph.weighted(node_count, links, each(1, 16))
  expect_rounds_of(model_of(node_count, links), Walk.new(graph))
}

type Factor = u32 where 1 <= it <= 1000

test "only proportions matter, and not the order of links or favorites" (
  sample: Sample,
  seed: u64,
  factors: (Factor, Factor),
  pieces: SomePieces,
) {
  var rng = random.new(seed), links = all_weighing(0, sample.links())
  for edit link in links { link.weight = u32(rng.below(1001)) }
  var favorites =
    favorites_of(List.filled_by(5, _ => (rng.below(sample.node_count), 1 + rng.below(1000))))
  graph = Graph.weighted(sample.node_count, links)
  walk = Walk.favoring(graph, favorites)

  node = rng.below(sample.node_count)
  for edit link in links {
    if link.from == node { link.weight *= factors.0 }
  }

  for edit favorite in favorites { favorite.weight *= factors.1 }
  rng.shuffle(edit links)
  rng.shuffle(edit favorites)
  scaled = Graph.weighted(sample.node_count, links, pieces)
  expect_same_rounds(walk, Walk.favoring(scaled, favorites))
}

test "equal weights give the scores of no weights" (
  sample: Sample,
  weight: Weight,
  restart_chance: Millionths,
) {
  equal = each(max(weight, 1), 1_000_000)
  graph = Graph.weighted(sample.node_count, all_weighing(equal, sample.links()))
  favorites = favorites_of(List.filled_by(sample.node_count, node => (node, Int(equal))))
  plain = Graph.new(sample.node_count, sample.links())
  expect_same_rounds(
    Walk.favoring(graph, favorites, restart_chance),
    Walk.new(plain, Options { restart_chance }),
  )
}

test "saved scores take the place of the usual start" {
  graph = Graph.new(3, links_of([(0, 1), (1, 2), (2, 0)]))
  options = Options { restart_chance: 200_000, favorites: :only([0]) }
  var walk = Walk.new_from(graph, percents([50, 30, 20]), options)
  expect walk.scores() == percents([50, 30, 20]) and walk.rounds == 0
  expect walk.step() == 280_000_000_000_000_000
  expect walk.scores() == percents([36, 40, 24])
}

test "a node past the end of the saved scores starts at 0" {
  graph = Graph.new(3, links_of([(0, 1), (1, 2)]))
  var walk = Walk.new_from(graph, percents([60, 40]))
  expect walk.scores() == percents([60, 40, 0])
  expect walk.step() == 1_100_000_000_000_000_000
  expect walk.scores() == percents([5, 56, 39])
}

test "saved scores work with weighted links and favorites" {
  graph = Graph.weighted(3, weighted_links_of([(0, 1, 3), (0, 2, 1), (1, 0, 0)]))
  favorites = favorites_of([(0, 1), (2, 3)])
  var walk = Walk.favoring_from(graph, percents([40, 60, 0]), favorites, 200_000)
  expect walk.step() == 1_180_000_000_000_000_000
  expect walk.scores() == percents([17, 24, 59])
}

test "the favorites get the score of a page that was taken down" {
  graph = Graph.new(4, links_of([(0, 2), (2, 0)]))
  saved = percents([50, 0, 30])
  expect Walk.new_from(graph, saved).scores() == percents([55, 5, 35, 5])
  expect Walk.new_from(graph, saved, Options { favorites: :only([2]) }).scores()
    == percents([50, 0, 50, 0])
  expect Walk.favoring_from(graph, saved, favorites_of([(0, 1), (3, 3)])).scores()
    == percents([55, 0, 30, 15])
}

test "saved scores that are empty, or all 0, give the usual start" {
  graph = Graph.new(3, star(3, 1))
  saved = List<Score>.filled(each(0..=3), 0)
  expect_same_rounds(Walk.new_from(graph, saved), Walk.new(graph))
}

test "more saved scores than nodes are refused, but bad favorites come first" {
  graph = Graph.new(2, [])
  saved = percents([50, 50, each(0, 1)])
  expect Walk.new_from(graph, saved) fails :too_long
  expect Walk.new_from(graph, saved, Options { favorites: :only([2]) }) fails :bad_favorite(2)
  expect Walk.new_from(graph, saved, Options { favorites: :only([]) }) fails :no_favorites
  expect Walk.favoring_from(graph, saved, favorites_of([(0, 1)])) fails :too_long
  expect Walk.favoring_from(graph, saved, favorites_of([(2, 1)])) fails :bad_favorite(2)
  expect Walk.favoring_from(graph, saved, favorites_of([(0, 0)])) fails :no_favorites
}

test "saved scores that add up to too much are refused, even if their sum would overflow" {
  graph = Graph.new(20, [])
  saved: List<Score> = each([total_score, 0, 1], List<Score>.filled(20, total_score))
  expect Walk.new_from(graph, saved) fails :over_total
  expect Walk.favoring_from(graph, saved, favorites_of([(0, 1)])) fails :over_total
  expect Walk.new_from(graph, saved, Options { favorites: :only([20]) }) fails :bad_favorite(20)
}

test "every round from saved scores agrees with the model" (
  sample: Sample,
  seed: u64,
  saved_count: u8,
  taken_down: List<u8>,
  restart_chance: Millionths,
  pieces: SomePieces,
) {
  node_count = sample.node_count
  var saved = any_scores(Int(saved_count) % (node_count + 1), seed)
  for node in taken_down.filter(node => node < saved.size) { saved[node] = 0 }

  has_weights = each(false, true)
  links = if has_weights {
    with_any_weights(sample.links(), seed)
  } else {
    all_weighing(1, sample.links())
  }

  graph = if has_weights {
    Graph.weighted(node_count, links, pieces)
  } else {
    Graph.new(node_count, sample.links(), pieces)
  }

  for_everyone = model_of(node_count, links, :everyone, restart_chance, saved)
  expect_rounds_of(for_everyone, Walk.new_from(graph, saved, Options { restart_chance }))

  favorites = favorites_of(List.filled_by(node_count, node => (node, (node + 1) % 3)))
  for_favorites = model_favoring(node_count, links, favorites, restart_chance, saved)
  expect_rounds_of(for_favorites, Walk.favoring_from(graph, saved, favorites, restart_chance))
}

test "saved scores that end at or beside a giant at a block's edge agree with the model" {
  set_time_limit(120s)
  node_count = 2 * block_size
  var saved = any_scores(block_size + each(-1, 0, 1, block_size), 9)
  saved[7] = 0
  links = star(node_count, block_size)
  model = model_of(node_count, all_weighing(1, links), saved: saved)
  graph = Graph.new(node_count, links, 16)
  expect_rounds_of(model, Walk.new_from(graph, saved), rounds: 1)
}

type SomeRounds = Int where 0 <= it <= 8

test "saving and starting again changes nothing" (
  sample: Sample,
  seed: u64,
  rounds: SomeRounds,
  restart_chance: Millionths,
  pieces: SomePieces,
) {
  graph = each(
    Graph.new(sample.node_count, sample.links(), pieces),
    Graph.weighted(sample.node_count, with_any_weights(sample.links(), seed), pieces),
  )
  last = sample.node_count - 1
  options = Options { restart_chance, favorites: each(Favorites.everyone, :only([u32(last)])) }
  favorites = favorites_of([(0, 2), (last, 5)])
  var plain = Walk.new(graph, options), weighted = Walk.favoring(graph, favorites, restart_chance)
  for _ in 0..rounds {
    _ = plain.step()
    _ = weighted.step()
  }

  expect_same_rounds(plain, Walk.new_from(graph, plain.scores(), options))
  expect_same_rounds(
    weighted,
    Walk.favoring_from(graph, weighted.scores(), favorites, restart_chance),
  )
}

test "a walk outlives the list that it started from" {
  graph = Graph.new(2, [])
  var walk = Walk.new_from(graph, percents([30, 70]))
  walk = Walk.favoring_from(graph, walk.scores(), favorites_of([(0, 1)]))
  walk = Walk.new_from(graph, walk.scores())
  expect walk.scores() == percents([30, 70])
}

type Start = new | new_from | favoring | favoring_from

// Everything but the graph ends with this call, so it only compiles if no walk borrows anything
// else.
fn walk_from(
  graph: Graph,
  start: Start,
  favorite: Int,
  restart_chance: Millionths,
  scores: [Score],
) -> Walk {
  from graph

  options = Options { restart_chance, favorites: only([favorite]) }
  favorites = favorites_of([(favorite, 1)])
  saved = copy scores
  match start {
    :new => Walk.new(graph, options)
    :new_from => Walk.new_from(graph, saved, options)
    :favoring => Walk.favoring(graph, favorites, restart_chance)
    :favoring_from => Walk.favoring_from(graph, saved, favorites, restart_chance)
  }
}

test "however it's started, a walk needs only its graph to be kept" (
  sample: Sample,
  pick: u8,
  seed: u64,
  restart_chance: Millionths,
) {
  start = each(Start.all)
  favorite = Int(pick) % sample.node_count
  saved_count = if start is :new_from | :favoring_from { sample.node_count } else { 0 }
  saved = any_scores(saved_count, seed)
  links = all_weighing(1, sample.links())
  model = model_of(sample.node_count, links, only([favorite]), restart_chance, saved)
  graph = Graph.new(sample.node_count, sample.links())
  expect_rounds_of(model, walk_from(graph, start, favorite, restart_chance, saved))
}
