// A walk as a value, which borrows its graph and nothing else.
import ./checks { expect_rounds_of, model_of }
import ./link { Node }
import ./linkrank { rank }
import ./samples { Sample, all_weighing, any_scores, favorites_of, only, percents, three_in_a_row }

type Start = new | new_from | favoring | favoring_from

// Everything but the graph ends with this call, so it only compiles if no walk borrows anything
// else.
fn walk_from(
  graph: Graph,
  start: Start,
  favorite: Int,
  restart_chance: Millionths,
  scores: [Score],
) -> Walk {
  from graph

  options = Options { restart_chance, favorites: only([favorite]) }
  favorites = favorites_of([(favorite, 1)])
  saved = copy scores
  match start {
    :new => Walk.new(graph, options)
    :new_from => Walk.new_from(graph, saved, options)
    :favoring => Walk.favoring(graph, favorites, restart_chance)
    :favoring_from => Walk.favoring_from(graph, saved, favorites, restart_chance)
  }
}

test "however it's started, a walk needs only its graph to be kept" (
  sample: Sample,
  pick: u8,
  seed: u64,
  restart_chance: Millionths,
) {
  start = each(Start.all)
  favorite = Int(pick) % sample.node_count
  saved_count = if start is :new_from | :favoring_from { sample.node_count } else { 0 }
  saved = any_scores(saved_count, seed)
  links = all_weighing(1, sample.links())
  model = model_of(sample.node_count, links, only([favorite]), restart_chance, saved)
  graph = Graph.new(sample.node_count, sample.links())
  expect_rounds_of(model, walk_from(graph, start, favorite, restart_chance, saved))
}

fn usual_walk(graph: Graph) -> Walk { Walk.new(graph) }

test "a helper can return a walk with the default options" {
  graph = three_in_a_row()
  var walk = usual_walk(graph)
  expect walk.step() == 377_777_777_777_777_778
  expect walk.scores()
    == [144_444_444_444_444_445, 427_777_777_777_777_778, 427_777_777_777_777_777]
}

fn walk_around(graph: Graph, node: Node) -> Walk {
  options = Options { restart_chance: 200_000, favorites: :only([node]) }
  Walk.new(graph, options)
}

test "a helper can return a walk with options of its own" {
  graph = three_in_a_row()
  var walk = walk_around(graph, 0)
  _ = walk.step()
  expect walk.scores() == percents([20, 80, 0])
}

test "a walk outlives the list that it started from" {
  graph = Graph.new(2, [])
  var walk = Walk.new_from(graph, percents([30, 70]))
  walk = Walk.favoring_from(graph, walk.scores(), favorites_of([(0, 1)]))
  walk = Walk.new_from(graph, walk.scores())
  expect walk.scores() == percents([30, 70])
}

test "a walk goes on as it started after its options are changed" {
  graph = three_in_a_row()
  var options = Options { favorites: :only([0]) }
  var first = Walk.new(graph, options)
  options.favorites = :only([1])
  var second = Walk.new(graph, options)
  _ = first.step()
  _ = second.step()
  expect first.scores() == percents([15, 85, 0]) and second.scores() == percents([0, 15, 85])
}

test "a copy of a walk goes on by itself" {
  graph = three_in_a_row()
  var first = Walk.new(graph, Options { favorites: :only([0]) })
  _ = first.step()
  var second = copy first
  expect second.step() == 1_445_000_000_000_000_000
  expect second.rounds == 2
  expect second.scores()
    == [150_000_000_000_000_000, 127_500_000_000_000_000, 722_500_000_000_000_000]
  expect first.rounds == 1 and first.scores() == percents([15, 85, 0])
}

// A test runs this loop in order, so test/sharing.stet tries one on real threads.
test "rankings in a parallel loop can share a graph" {
  graph = three_in_a_row()
  rankings = parallel.filled_by(3, node => rank(graph, Options { favorites: only([node]) }))
  expect rankings.map(ranking => Int(ranking.rounds)) == [132, 132, 1]
  expect rankings[0].scores
    == [388_726_919_633_968_302, 330_417_881_278_936_053, 280_855_199_087_095_645]
  expect rankings[1].scores == [0, 540_540_540_762_128_109, 459_459_459_237_871_891]
  expect rankings[2].scores == [0, 0, 1_000_000_000_000_000_000]
}
