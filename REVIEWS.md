# Reviews

## 2027-01-07, at b8db69a
This second review looked where the one below didn't. It found one bug, and no wrong score.

### Bug: a program that ranks a graph can't be released
**Input.** With stet 20270105-b000e3838, run `stet new app tool`, empty its src/ and test/, and in it run `stet add PATH search/linkrank`. Save README.md's first example as src/main.stet, and run `stet release`.

**The right answer** is a release in out/. SPEC.md asks for a package that other programs import, README.md says to add it this way, and `stet release` is how a Stet program ships.

**What it did.** It built nothing, and printed:
```
deps/search.linkrank/round.stet:315: not proved: no proof was found of what it needs from `Seq.map`. The cause may be a type, a function or a provider that's given to that.
  This may be a gap in Stet, so please report it, with the program. If it's a claim, `tested claim` can stand in.
84 more claims weren't tried, since they depend on deps/search.linkrank/round.stet:315.
…
release: FAILED: the claim at deps/search.linkrank/round.stet:315 isn't proved.
```
- README.md's other two examples fail in the same way, and so does a program that only runs one `step` on one node. One that only calls `best_first` is released.
- The caller's `stet prove` fails too, even with `--thorough`. Releasing with `--fresh` or `--no-tests`, or with this project's proofs/found copied in, doesn't help.
- The caller's `stet build` and `stet prove deps` pass, and so do this project's own `stet release` and a release of its demo. So nothing that's run here shows the failure.
- The first example also fails against the package as it was at 147050c, before saved scores. Against f5e7183 it's released.

### What else I tried
All of it went through the benchmark, or separate programs that added the package.
- **Callers at once.** 24 rankings shared one graph, plain and then weighted, through `parallel.map`, `cores.map` and `cores.compute`, on 1, 4 and 16 threads. They matched those run one by one, as did rankings in an isolated or canceled task, or after one was stopped by a limit on time or memory. A copy of a walk goes on independently of the original.
- **Other builds.** JavaScript, Wasm and native builds gave the same scores and order on 140,000 nodes, with and without weights. A small ranking that's worked out in a `const` matches the one at run time.
- **The ticket's promise to older programs.** On three graphs of 64 million links, 147050c and this version gave the same scores, and the same times and memory to within the noise. Each of 13 small callers compiles against both, or against neither.
- **Shapes that might be slow.** I tried 17 graphs of 64 million links, on 2 to 64 million nodes, including sorted links, one link repeated, node numbers that are multiples of 4,096 or 65,536, and nodes with 255 or 256 links. With or without weights, each was prepared in under 4 s, and a round took under 0.4 s.
- **Night after night.** Over 200 nights of adding and taking down pages, each started from the last, the scores kept their total and stayed within 6 × 10^8 in all of a fresh ranking's. Preparing and ranking 400 graphs in one process peaked at 90 MB, against 69 MB for 10.

### For the owner to decide
Both follow the rules as they're written, so they aren't bugs, but each could hurt a user.
1. **The default options can fail to converge too.** Take 200,000 sites of 500 pages, in which the first page links to the other 499 and they link back. `rank(graph)` runs for four minutes, and fails with a change of 1,170,210,596. README.md's advice works: with a tolerance just above that, it takes 141 rounds. But its example, like the first question below, has a 5% chance of restarting, so a reader may think that the defaults are safe.
2. **Saved scores can cost rounds, or the whole ranking, after one link changes.** Take a million pages with 16 million random links, the favorite 0, and one more page that links only to itself. Save a ranking in which page 0 links to that page, and then drop that link. `rank` takes 20 rounds, and `rank_from` takes 103. With a 1% chance of restarting, `rank` takes 22, and `rank_from` fails with `NotConverged`. README.md says that starting from saved scores "saves rounds if the graph has changed little".

## 2027-01-07, at bf17fad
No bug was found.

### What I tried
All of it went through the benchmark, or a separate program that added the package with `stet add`.
- **A second model,** written in C from README.md's "A round". 20,000 small cases, and 1,600 of up to 400,000 nodes and a million links on 1 to 8 threads, agreed with it in every round's scores and change, the order, the ranking and the refusals. They mixed both kinds of graph, all three kinds of favorites, giants at a block's edge, no links, weights of 0 and 1,000,000, restart chances from never to always, 1 to 2^56 pieces, and saved lists that were empty, short, whole, too long or too large. Each walk was saved and started again after its second round.
- **Edges.** Node counts of -1, 0 and 2^32, a bad link of weight 0, the largest limits, and a weight or a saved score out of range all do as README.md says. So do its three examples.
- **Ties.** `best_first` ordered 20 million scores correctly in under 0.4 s, whether they were all tied, rising, falling or made to fool its samples.
- **Size and speed.** 500 million links, and 300 million nodes, ran without a panic. On six shapes of 64 million links, a round gave the same scores on four threads as on one, and was at least 2.8 times as fast. I didn't try a graph near 2^32 nodes, which wouldn't fit in memory.

### For the owner to decide
README.md or NOTES.md names the first five, so they aren't bugs, but each could hurt a user.
1. **Rounding can keep a large graph from converging.** Take 320,000 sites of 100 pages, in which the first page links to the other 99 and they link back, with a 5% chance of restarting. `rank` runs all 1,000 rounds, for a minute, and fails with a change of 1,100,205,018 and no scores. With the default options, every such graph that I tried converged, up to 200 million links. Should the default tolerance grow with the graph?
2. **A page that was taken down can start above 0.** With three nodes, links 0→2 and 2→0, and the saved scores 3 × 10^17, 0 and 4 × 10^17, the walk starts at 4 × 10^17, 10^17 and 5 × 10^17. A caller who reads the ticket may expect its own list back. This is NOTES.md's first open question.
3. **A list that's barely too large is refused.** Three saved scores of 333,333,333,333,333,334 are 2 units over, and fail with `:over_total`. A caller who rounds scores to store them could meet that on some nights and not on others. This is the second open question.
4. **If restarts are rare, a ranking can converge with a stale score whole.** Take links 0→0 and 1→1, the favorite 0, and the saved scores 0 and 4 × 10^14. With a restart chance of 1 millionth, it converges in one round, and node 1 has 399,999,600,000,000. From the usual start it has 0. At the default chance it keeps only 2,816,057,822.
5. **Pages that are alike needn't tie, and the higher number can win.** In a graph of 2,000,002 nodes, let nodes 2 to 1,000,001 link to node 1, and the later ones to node 0. Node 1 ends 2,434 units above node 0, and `best_first` puts it first.
6. **A function can't return `Walk.new(graph)`.** It doesn't compile (`borrow-escapes`), and README.md doesn't say so. `Walk.new_from(graph, [])` does compile, and starts the same walk.
