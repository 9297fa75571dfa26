# Reviews

## 2027-01-07, at bf17fad
No bug was found.

### What I tried
All of it went through the benchmark, or a separate program that added the package with `stet add`.
- **A second model,** written in C from README.md's "A round". 20,000 small cases, and 1,600 of up to 400,000 nodes and a million links on 1 to 8 threads, agreed with it in every round's scores and change, the order, the ranking and the refusals. They mixed both kinds of graph, all three kinds of favorites, giants at a block's edge, no links, weights of 0 and 1,000,000, restart chances from never to always, 1 to 2^56 pieces, and saved lists that were empty, short, whole, too long or too large. Each walk was saved and started again after its second round.
- **Edges.** Node counts of -1, 0 and 2^32, a bad link of weight 0, the largest limits, and a weight or a saved score out of range all do as README.md says. So do its three examples.
- **Ties.** `best_first` ordered 20 million scores correctly in under 0.4 s, whether they were all tied, rising, falling or made to fool its samples.
- **Size and speed.** 500 million links, and 300 million nodes, ran without a panic. On six shapes of 64 million links, a round gave the same scores on four threads as on one, and was at least 2.8 times as fast. I didn't try a graph near 2^32 nodes, which wouldn't fit in memory.

### For the owner to decide
README.md or NOTES.md names the first five, so they aren't bugs, but each could hurt a user.
1. **Rounding can keep a large graph from converging.** Take 320,000 sites of 100 pages, in which the first page links to the other 99 and they link back, with a 5% chance of restarting. `rank` runs all 1,000 rounds, for a minute, and fails with a change of 1,100,205,018 and no scores. With the default options, every such graph that I tried converged, up to 200 million links. Should the default tolerance grow with the graph?
2. **A page that was taken down can start above 0.** With three nodes, links 0→2 and 2→0, and the saved scores 3 × 10^17, 0 and 4 × 10^17, the walk starts at 4 × 10^17, 10^17 and 5 × 10^17. A caller who reads the ticket may expect its own list back. This is NOTES.md's first open question.
3. **A list that's barely too large is refused.** Three saved scores of 333,333,333,333,333,334 are 2 units over, and fail with `:over_total`. A caller who rounds scores to store them could meet that on some nights and not on others. This is the second open question.
4. **If restarts are rare, a ranking can converge with a stale score whole.** Take links 0→0 and 1→1, the favorite 0, and the saved scores 0 and 4 × 10^14. With a restart chance of 1 millionth, it converges in one round, and node 1 has 399,999,600,000,000. From the usual start it has 0. At the default chance it keeps only 2,816,057,822.
5. **Pages that are alike needn't tie, and the higher number can win.** In a graph of 2,000,002 nodes, let nodes 2 to 1,000,001 link to node 1, and the later ones to node 0. Node 1 ends 2,434 units above node 0, and `best_first` puts it first.
6. **A function can't return `Walk.new(graph)`.** It doesn't compile (`borrow-escapes`), and README.md doesn't say so. `Walk.new_from(graph, [])` does compile, and starts the same walk.
