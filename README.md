# linkrank
This Stet package ranks documents, or any other nodes of a graph, by the links among them. A node's score is how often a random walk visits it, as in PageRank. The walk follows links, and now and then restarts at one of the *favorites*, which you can choose.

Use it when the order mustn't wobble between runs. The scores are whole numbers that always add up to exactly 10^18. They're the same on every run, on any number of threads, and in whatever order the links are listed. The last section says which of its promises are proved, and which are only tested.

## Ranking a graph
Add the package to a project. To try it in a new one, run these commands, where PATH is this folder:

```sh
stet new app tool empty
cd app
stet add PATH search/linkrank
```

Save this program as src/main.stet, and run it with `stet run src/main.stet`. It numbers the nodes from 0, lists the links between them, and ranks the graph.

```stet
import search/linkrank { Graph, Link, Options }

fn main() {
  // The nodes are 0 to 3. Node 3 is a dead end.
  pairs: List<(u32, u32)> = [(0, 1), (0, 2), (1, 2), (2, 0), (2, 3)]
  graph = Graph.new(4, pairs.map(((from, to)) => Link { from, to }))

  // Restart at node 0 a fifth of the time. This fails if the scores don't converge.
  ranking = linkrank.rank(graph, Options { restart_chance: 200_000, favorites: :only([0]) })
  for node in linkrank.best_first(ranking.scores) {
    Console.print("{node}: {ranking.scores[node]}")
  }
}
```

It prints the nodes from best to worst, each with its score:

```text
0: 415282392126794994
2: 299003322158919206
1: 166112956802230158
3: 119601328912055642
```

So the walk spends about 42% of its time at node 0. demo/main.stet is a longer example. When you ship your program, its first `stet release` proves the package's claims again, which can take a few minutes.

## The calls
| Call | What it does |
|-|-|
| `Graph.new(node_count, links, pieces)` | Prepares a graph, which can be ranked many times. `pieces` is optional, and only affects speed and memory. |
| `Graph.weighted(node_count, links, pieces)` | Prepares a graph whose links have weights. Every call below takes either kind of graph. |
| `rank(graph, options, limits)` | Runs rounds until the scores converge. It returns the `scores`, the number of `rounds` and the last `change`, or fails with `NotConverged`. The last two arguments are optional. |
| `rank_favoring(graph, favorites, restart_chance, limits)` | Does the same for favorites that have weights. The last two arguments are optional. |
| `best_first(scores)` | Returns the nodes by falling score. In a tie, the lower number comes first. |
| `Walk.new(graph, options)` | Starts a walk that you run yourself. `step()` runs a round and returns its change, `converge(limits)` runs many, and `scores()` reads the scores at any point, converged or not. |
| `Walk.favoring(graph, favorites, restart_chance)` | Starts a walk for favorites that have weights. |
| `rank_from`, `rank_favoring_from`, `Walk.new_from`, `Walk.favoring_from` | These are the same four calls, but start from saved scores, which are the argument after `graph`. |

A call fails with a `Problem` if it's given a graph with no nodes, a link or a favorite that names no node, or no favorite to restart at.

However it's started, a walk needs only its graph to be kept. Its options, favorites and saved scores can be changed or dropped, so a helper that's given a graph can return a walk.

| Setting | Default | Meaning |
|-|-|-|
| `Options.restart_chance` | `150_000` | The chance of restarting, in millionths |
| `Options.favorites` | `:everyone` | Where to restart. `:only(nodes)` chooses some. |
| `Limits.tolerance` | `1_000_000_000` | The largest total change that counts as converged, in the scores' units. A large graph may need more, as "Converging" says. |
| `Limits.max_rounds` | `1000` | When to give up |

## Weights
Links, favorites or both can have weights:

```stet
import search/linkrank { Graph, WeightedFavorite, WeightedLink }

fn main() {
  graph = Graph.weighted(4, [
    WeightedLink { from: 0, to: 1, weight: 1 },   // This is in the site's own menu.
    WeightedLink { from: 0, to: 2, weight: 30 },  // This goes to another site.
    WeightedLink { from: 2, to: 3, weight: 0 },   // This was paid for, and passes on nothing.
  ])

  // Restart at node 0 three times as often as at node 1.
  ranking = linkrank.rank_favoring(graph, [
    WeightedFavorite { node: 0, weight: 3 },
    WeightedFavorite { node: 1, weight: 1 },
  ])

  Console.print("{linkrank.best_first(ranking.scores)}")
}
```

It prints:

```text
[0, 2, 1, 3]
```

A `Weight` is a `u32` from 0 to 1,000,000, and only proportions matter. A constant outside that range doesn't compile. For a number from outside, use `Weight.of(n)`, which returns none if it's out of range. Passing a number that's out of range without that check panics. A favorite that's listed more than once has its weights added.

## Saved scores
A ranking or a walk can start from saved scores. That often saves rounds, but it can also cost them, as "Converging" explains.

```stet
import search/linkrank { Graph, Link }

fn main() {
  last_night = Graph.new(3, [Link { from: 0, to: 1 }, Link { from: 1, to: 2 }])
  var saved = linkrank.rank(last_night).scores

  // Page 1 has been taken down, and page 3 is new.
  saved[1] = 0
  tonight = Graph.new(4, [Link { from: 0, to: 2 }, Link { from: 3, to: 2 }])
  ranking = linkrank.rank_from(tonight, saved)
  Console.print("{linkrank.best_first(ranking.scores)}")
}
```

It prints:

```text
[2, 0, 1, 3]
```

Saved scores are a list of `Score` by node number, and may come from another graph or other options. For a number from outside, use `Score.of(n)`. A node past the list's end has a saved score of 0. If they add up to less than 10^18, as they do here, the rest is divided among the favorites before the first round. A list is refused with a `BadSavedScores`, which is `:too_long` if it's longer than the graph, and otherwise `:over_total` if it adds up to more than 10^18. Bad favorites are refused first, with a `Problem`.

Rounds are counted from the saved scores, and a ranking runs at least one. A ranking that starts this way may differ slightly from one that doesn't, and a page that no favorite leads to may end with a little of its saved score. If restarts are rare the difference is larger, and with no chance of restarting it may never fade. But an interrupted walk loses nothing: with the same graph and options, a walk that starts from its scores goes on exactly as it would have.

## A round
Each node takes its score, less the chance of restarting, and divides that among its links by their weights. Each link's share is worked out exactly, and rounded down once. A node with no links, or whose links all weigh 0, is a dead end. Everything that wasn't sent, including all that dead ends had, is divided among the favorites by their weights, and rounded down. The units that are left over go one each to the lowest-numbered favorites whose weight isn't 0. If no weights are given, each link or favorite weighs 1. A round's *total change* is the sum of how far each score moved.

## Converging
**A large graph can fail to converge, even with the default options.** Rounding can keep the change from ever reaching 0, and then more rounds don't help. It settled below 4,000 on two generated graphs of 64 million links. But where pages link to a hub and back, even in small sites, it can stay at several units for every link, and higher if restarts are rare. Take 200,000 sites of 500 pages, where the first page links to the other 499 and they link back. With the defaults, the change stays at 1,170,210,596, and `rank` runs for minutes before it fails with `NotConverged`.

Rounding can hold the change no higher than **2 × (links + favorites) ÷ the chance of restarting**, with that chance as a fraction above 0. Any tolerance above that is met, given enough rounds. With `:everyone`, which is the default, every node counts as a favorite. So with `restart_chance` in millionths, these limits are always met, with any weights and from any start:

```
tolerance  = 2 * (graph.link_count() + favorite_count) * 1_000_000 / restart_chance + 1
max_rounds = 62 * 1_000_000.ceil_div(restart_chance)
```

Anything larger is met too. At the default chance of restarting, 434 rounds are enough, and the default limits are always met if there are fewer than 75 million links and favorites together. The sites above need a tolerance of 3,994,666,667 to be sure, and meet it in 124 rounds. That's the worst case, so a tighter tolerance is often met as well. With no chance of restarting there's no such limit, and a walk may swing forever.

**Saved scores can cost rounds, and can make a ranking fail that would converge from the usual start.** It happens when they give too much or too little to pages that link only, or mostly, among themselves. That error fades by little more than the chance of restarting in each round, so it's worst when restarts are rare. One changed link is enough. Take a million pages with 16 million random links, one favorite, and one more page that links only to itself. Save a ranking in which the favorite links to that page, and then drop that link. The usual start takes about 20 rounds, and the saved scores about 100. With a 1% chance of restarting, the usual start takes 22, and the saved scores don't converge in 1,000.

If a ranking from saved scores is slow, or fails with `NotConverged`, you can:
- Rank again from the usual start, with `rank` or `rank_favoring`.
- Give it the limits above, which hold for any saved scores. That example converges in about 1,400 rounds. A `Walk` whose `converge` fails keeps its scores, and can carry on.
- Set the saved scores of the pages that were cut off to 0, if you know which they are. That example then takes about 20 rounds.

## Speed
On four cores, a graph of 4 million nodes and 64 million links is prepared in under a second, and a round takes about 30 ms. Weighted links make a round take more than twice as long. The size of the weights makes no difference, and a program that gives none pays nothing for them.

The table is for graphs of that size. Each figure is the median of five runs, all measured in one sitting on a noisy virtual machine with four 2.1 GHz cores. The whole job prepares the graph, ranks it for everyone and for 200 favorites, and puts both rankings in order.

| Graph | Benchmark's words | Preparing | A round | The whole job | Peak memory |
|-|-|-:|-:|-:|-:|
| A crawl, numbered site by site | `crawl` | 0.55 s | 24 ms | 4.5 s | 715 MB |
| A power law, in no order | `web` | 0.66 s | 33 ms | 2.0 s | 725 MB |
| Twelve giant nodes, in no order | `giants` | 0.53 s | 27 ms | 1.6 s | 710 MB |
| The crawl, where a link to a distant page weighs 30 and any other 1 | `two crawl` | 0.73 s | 60 ms | 9.4 s | 1,265 MB |
| The crawl, with weights from 0 to 1,000,000 | `mixed crawl` | 0.71 s | 59 ms | 10 s | 1,265 MB |
| The same, with every node a weighted favorite for the first ranking | `both crawl` | 0.70 s | 69 ms | 11 s | 1,265 MB |

To time your own machine, build the benchmark with `stet build src/bench/main.stet -o tmp/bench`, and run it with a row's words, as in `tmp/bench crawl 4000000 64000000`.

**Threads.** The nodes and links are cut into equal *pieces* for the threads, through the middle of a giant node if need be. Large graphs get at least 64 pieces, so ask for more if you have more than about 16 cores. Set `STET_CORES` to limit the threads. Inside a server's request, Stet runs parallel loops on one thread.

**Memory.** Most of the peak is your own list of links, which is 512 MB here, or 768 MB with weights, and is freed once the graph is prepared. The rest depends on how the links fall into *bundles*, which are up to eight links that go from one block of 65,536 nodes to one target. The top of graph.stet explains the whole layout.
- A graph takes 2 bytes for each link, 2 for each bundle and 1 for each node. Weights add 4 for each link and 8 for each node.
- A graph also takes about 100 bytes for each block that each piece has links from. That only shows with hundreds of millions of nodes or far too many pieces. A million pieces took a graph of this size to 7 GB.
- A walk takes 16 bytes for each node, and up to 8 for each bundle. With weighted links it takes 8 for each node and 8 for every bundle.
- Weighted favorites take 12 bytes each, and 8 for each node while the walk is set up.

**Saved scores** add a few milliseconds to starting a walk on the crawl, and nothing to a round. After one page in a hundred got new links, and 1,000 pages were added and 1,000 taken down, it took 59 rounds from the earlier scores, and 74 from the usual start.

## What is proved, and what is only tested
A proof covers every input, and a test covers only those that it tries. rules.stet says what "A round" does in a page of plain definitions, with no pieces, blocks or threads. The tuned code is proved against those, from the caller's list of links to the scores that come back. So to check the proofs, read that file, `exact_share` and `exact_part` in fixed_point.stet, and the claims on the public calls. Read the definitions that those claims name too, such as `Ranking.is_right` in linkrank.stet, and `rules_for` in walk.stet, which turns a caller's options into rules. The claims that compare two walks, and those on converging, are in proved.stet.

**These are proved.**
- The scores of a `Walk` or a `Ranking` are exactly those that the rules give, at the start and after every round. That holds for any favorites, weights and saved scores.
- There's one score for each node, and they add up to 10^18, even at a start from saved scores that fall short.
- The change that `step` returns is the sum of how far the scores moved. The ranking calls and `converge` stop at the first round whose change is within the tolerance, and give up only if none of their `max_rounds` rounds was.
- A ranking that isn't refused converges if its limits are at least those that "Converging" gives, with any weights and saved scores.
- If saved scores add up to 10^18, a walk starts with exactly those.
- Saving and starting again changes nothing. A walk's own scores are never refused, and with the same graph and options, a walk that starts from them gives the scores and changes that the first would have, round for round.
- A ranking doesn't depend on the number of pieces, or on the order that the links or weighted favorites are listed in. Nor does whether it converges.
- Multiplying the weights of a node's links, or of all the favorites, by a positive whole number changes no score in any round. Equal weights above 0, with each favorite listed once, give the scores of no weights.
- Every node and link is in exactly one piece. Counting both, the pieces are the same size to within one. A graph gets as many pieces as were asked for, but no more than it has nodes and links together.
- A graph divides its links into jobs for the threads, and no job is more than one link larger than a piece, even if a few nodes send or receive them all. If pieces are tiny, the limit is a constant that the claim takes from the code, which is now 16,384 links.
- `best_first` returns each node once, by falling score and then by rising number.
- A graph is refused exactly when it has no nodes, has 2^32 or more, or has a link that names no node.
- A list of favorites is refused exactly when it's empty, names a node that isn't in the graph, or has weights that are all 0.
- If the favorites are good, saved scores are refused exactly when there are more of them than nodes, or they add up to more than 10^18.

**The proofs stop here.**
- They cover the calls that return. They don't say that a call never panics, or how much time or memory it takes. Indexes and sums that aren't proved safe are checked as they run, so a bug there would be a panic, and not a wrong score.
- They take a parallel loop to give what its passes would give in order. That's Stet's guarantee, and it's why the number of threads can't matter.
- They limit the jobs that a graph prepares. They don't say that a round hands those out one by one, or that they run side by side. That's only been timed by hand.
- They don't say whether a ranking converges with tighter limits than those in "Converging", or how near a converged one is to the exact answer.

**These are only tested.**
- Valid input runs without a panic, and the rules are the ones that were meant. Each round's scores and change are compared with a separate plain model (model.tests), on generated graphs of one to three blocks, with giants and favorites at a block's edge, and with runs at their limits, and with weights from the whole range. test/heavy.stet tries a node whose links weigh 2 × 10^13. The converged scores match a published example.
- Real threads give the same scores. test/threads.sh compares every round on 1 to 8 of them, and whole rankings with those of an earlier, plainer version. test/model.sh compares their rounds with the model's, test/resume.stet saves a large walk and starts it again, and test/sharing.stet runs several rankings of one graph at once.
- The examples above print what's shown (test/readme.sh).
- A program that adds the package can be released. test/release.sh releases one that starts a walk in each way. slow/release.sh releases the examples above, each public call by itself, and a program that proves claims of its own from the package's. It's too slow for `stet test --scripts`, so run it by hand after a change to the code or its proofs.
- A constant weight that's out of range doesn't compile, and a caller that gives no saved scores never has to handle their failures (test/callers.sh).
- A refusal names the right `Problem` or `BadSavedScores`, a `NotConverged` has the right numbers, and a graph gets a suitable number of pieces by default.
