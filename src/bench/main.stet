// Times the package on a made-up graph. The results go to standard output, and should be the same
// on every run. The times go to standard error.
import linkrank { Graph, Link, PieceCount, Score, Walk }
import random

const usage = "usage: bench web|even|hub NODES LINKS ROUNDS [PIECES]"

type Shape =
  | web   // A few nodes have most of the links, both in and out.
  | even  // Any link is as likely as any other.
  | hub   // Nine links in ten go to one node.

data BadUsage {}

BadUsage is Shown {
  fn text(self) -> Text { usage }
}

fn make_links(shape: Shape, node_count: Int, link_count: Size) -> List<Link> {
  var links = List.filled(link_count, Link { from: 0, to: 0 })
  links.parallel_chunks(1 << 16, (start, edit chunk) => {
    var rng = random.new(u64(start))
    for edit link in chunk {
      (from, to) = match shape {
        :web => (popular_node(edit rng, node_count), popular_node(edit rng, node_count))
        :even => (rng.below(node_count), rng.below(node_count))
        :hub => (rng.below(node_count), if rng.below(10) > 0 { 0 } else { rng.below(node_count) })
      }

      link = Link { from: u32(from), to: u32(to) }
    }
  })

  links
}

// Picks a node by a power law, under which 1% of the nodes get 56% of the picks. Multiplying by a
// prime scatters those, as a crawler's numbering would.
fn popular_node(edit rng: random.Rng, node_count: Int) -> Int {
  popularity = (rng.float().powi(8) * F64(node_count)).to_int_clamped(0, node_count - 1)
  popularity * 1_000_000_007 % node_count
}

fn checksum(scores: [Score]) -> u64 {
  var hash: u64 = 0
  for score in scores {
    hash = (hash.rotate_left(23) ^ u64(score)) *% 0x9e37_79b9_7f4a_7c15
  }

  hash
}

fn run(shape: Shape, node_count: Int, link_count: Size, rounds: Int, pieces: PieceCount?) {
  links = make_links(shape, node_count, link_count)
  start = Clock.monotonic()
  graph = Graph.new(node_count, links, pieces)
  var walk = Walk.new(graph)
  Log.line("prepared {graph.piece_sizes().size} pieces in {Clock.monotonic() - start}")

  var times = List<Duration>()
  for round in 1..=rounds {
    round_start = Clock.monotonic()
    change = walk.step()
    times.push(Clock.monotonic() - round_start)
    scores = walk.scores()
    Console.print(
      "round {round}: total {scores.sum()}, change {change}, {checksum(scores).hex(16)}"
    )
  }

  Log.line("the median round took {times.sorted()[rounds / 2]}")
}

fn main() {
  args = Env.args()
  if args.size is not 4..=5 { fail BadUsage {} }
  shape = Shape.from_name(args[0].utf8_lossy()) else fail BadUsage {}
  numbers = args[1..].map(arg => PieceCount.of(arg.to_int() else 0) else fail BadUsage {})
  if numbers[0] > u32.max_value() { fail BadUsage {} }
  run(shape, numbers[0], numbers[1], numbers[2], numbers.get(3))
}
