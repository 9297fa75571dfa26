# Notes

## Open questions
- **Should the default tolerance grow with the graph?** It's a billionth of the total at any size, and rounding can keep a graph of tens of millions of links above that for good (README.md has an example). `rank` then fails with `NotConverged`. A default that grew with the number of links would rank such a graph, but less exactly, and without the caller having asked.
- **Who gets the shares from dead ends and rounding?** SPEC.md only says that they're kept. They go to the favorites, like a restart, so a node that no favorite leads to scores exactly 0.
- **Do favorites have weights?** SPEC.md gives none, so all favorites are equal.
- **How large are the graphs?** SPEC.md gives no size. Nodes are numbered by 32 bits, and only memory limits the links.

## Rules that must always hold
1. No importance is lost or made up: after every round, the scores add up to the same whole number.
2. The same graph gets the same scores, whatever the number of threads or pieces, and whatever order its links are listed in.
3. I'm told that the scores converged only if the last round's total change was within my tolerance.
4. Every node and link is in exactly one piece, and the pieces are equal to within one item, even if one node has all the links. No thread is handed more than a piece's worth of links at once, or 16,384 if that's more.
5. The scores are those of the random walk: each node passes equal shares along its links, and the rest restarts at the favorites.
6. A link or a favorite that names no node is refused, and never skipped.

## Other rules
- A walk starts with the whole score divided among the favorites.
- A link that's listed twice gets two shares, and a node may link to itself.
- A favorite that's listed twice counts once. An empty list is refused, and isn't taken to mean everyone.
- A graph with no nodes is refused, since its scores couldn't add up to the total.
- Nodes that are alike in every way needn't tie. The favorites with lower numbers get the units that are left over, and links pass those on, so two hubs with a million links each can differ by a million units. They differ in the same way on every run.
- A change that equals the tolerance is within it. `converge` always runs at least one round, and its `max_rounds` counts from that call.
- A graph never gets more pieces than it has nodes and links together.
