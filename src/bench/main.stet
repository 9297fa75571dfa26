// Times the package on a made-up graph. The results go to standard output, and should be the same
// on every run. The times go to standard error.
//
// With ROUNDS it runs that many rounds. Without, it does a search team's whole job: it ranks the
// graph for everyone and then for 200 favorites, and puts each ranking in order. A first word
// before the shape gives the graph weights.
import linkrank { Graph, Options, PieceCount, Ranking, Walk }
import random
import ./shapes { Shape, Weights }

const usage =
  "usage: bench [two|mixed|both] crawl|web|giants|even|hub NODES LINKS [ROUNDS [PIECES]]"

data BadUsage {}

BadUsage is Shown {
  fn text(self) -> Text { usage }
}

fn checksum<T: Any>(items: [T], bits: fn(T) -> u64) -> Text {
  var hash: u64 = 0
  for item in items {
    hash = (hash.rotate_left(23) ^ bits(item)) *% 0x9e37_79b9_7f4a_7c15
  }

  hash.hex(16)
}

// Returns the graph, and how long the package took.
fn prepare(
  shape: Shape,
  node_count: Int,
  link_count: Size,
  weights: Weights?,
  pieces: PieceCount?,
) -> (Graph, Duration) {
  if weights is some(kind) {
    links = shapes.make_weighted_links(shape, node_count, link_count, kind)
    start = Clock.monotonic()
    return (Graph.weighted(node_count, links, pieces), Clock.monotonic() - start)
  }

  links = shapes.make_links(shape, node_count, link_count)
  start = Clock.monotonic()
  (Graph.new(node_count, links, pieces), Clock.monotonic() - start)
}

fn run_rounds(take walk: Walk, rounds: Int) {
  var times = List<Duration>()
  for round in 1..=rounds {
    start = Clock.monotonic()
    change = walk.step()
    times.push(Clock.monotonic() - start)
    scores = walk.scores()
    hash = checksum(scores, score => u64(score))
    Console.print("round {round}: total {scores.sum()}, change {change}, {hash}")
  }

  Log.line("the median round took {times.sorted()[rounds / 2]}")
}

// Returns how long the package took.
fn rank_and_order<E>(rank: fn() -> Ranking fails E) -> Duration {
  start = Clock.monotonic()
  ranking = rank()
  ranked = Clock.monotonic()
  best = linkrank.best_first(ranking.scores)
  end = Clock.monotonic()
  Log.line("ranked in {ranked - start}, and ordered in {end - ranked}")

  scores = checksum(ranking.scores, score => u64(score))
  order = checksum(best, node => u64(node))
  Console.print("{ranking.rounds} rounds: change {ranking.change}, scores {scores}, order {order}")
  end - start
}

fn main() {
  words = Env.args()
  weights = Weights.from_name(words.first()?.utf8_lossy() else "")
  args = words[Int(weights is not none)..]
  if args.size is not 3..=5 { fail BadUsage {} }
  shape = Shape.from_name(args[0].utf8_lossy()) else fail BadUsage {}
  numbers = args[1..].map(arg => PieceCount.of(arg.to_int() else 0) else fail BadUsage {})
  node_count = numbers[0]
  if node_count > u32.max_value() { fail BadUsage {} }

  (graph, preparing) = prepare(shape, node_count, numbers[1], weights, numbers.get(3))
  weighted = if weights == :both { shapes.make_favorites(node_count) } else { [] }
  Log.line("prepared {graph.piece_sizes().size} pieces in {preparing}")

  if numbers.get(2) is some(rounds) {
    run_rounds(
      if weights == :both { Walk.favoring(graph, weighted) } else { Walk.new(graph) },
      rounds,
    )
  } else {
    var rng = random.new(2)
    favorites = List.filled_by(200, _ => u32(rng.below(node_count)))
    for_everyone = rank_and_order(() => {
      if weights == :both { linkrank.rank_favoring(graph, weighted) } else { linkrank.rank(graph) }
    })

    for_favorites =
      rank_and_order(() => linkrank.rank(graph, Options { favorites: :only(favorites) }))
    Log.line("the whole job took {preparing + for_everyone + for_favorites}")
  }
}
