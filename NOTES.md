# Notes

## Open questions
None.

## Rules that must always hold
1. No importance is lost or made up: with any weights, the scores add up to exactly 10^18 at the start and after every round, whatever scores were saved.
2. The same graph gets the same scores, whatever the number of threads or pieces, and whatever order its links or favorites are listed in.
3. I'm told that the scores converged only if the last round's total change was within my tolerance.
4. Every node and link is in exactly one piece, and the pieces are equal to within one item, even if one node has all the links, and whatever they weigh. No thread is handed more than a piece's worth of links at once, or 16,384 if that's more.
5. The scores are those of the random walk: each node passes shares along its links in proportion to their weights, and the rest restarts at the favorites in proportion to theirs. Each share is exact, however large the total weight, and is rounded down once.
6. A link or a favorite that names no node is refused, and never skipped, even at weight 0. A weight outside 0 to 1,000,000 is never clamped.
7. Only proportions matter. Multiplying the weights of one node's links, or of all the favorites, by the same positive whole number changes no score in any round. Equal weights above 0, with each favorite listed once, give exactly the scores of no weights.
8. Saving and starting again changes nothing. With the same graph and options, a walk that starts from another's scores gives, round for round, exactly the scores and changes that the other would have gone on to give.
9. A program that adds the package as README.md says can be released, whichever of the public calls it uses, with no special steps.

## Other rules
- A walk starts with any saved scores, and the rest of the whole score is divided among the favorites, as in a restart. A node past the end of the saved list has a saved score of 0, so an empty list gives the usual start.
- Saved scores are refused if there are more of them than nodes, even if the extra ones are 0, or else if they add up to more than 10^18. Bad favorites are refused before either.
- Rounds are counted from the saved scores, and a ranking runs at least one, even if they had converged.
- A link that's listed twice gets two shares, each with its own weight and rounding, and a node may link to itself.
- A link of weight 0 carries nothing, but counts as a link. A node whose links all weigh 0 is a dead end.
- A favorite that's listed twice counts once in a plain list. In a weighted list its weights are added, and the sum may pass 1,000,000.
- A favorite of weight 0 gets nothing from a restart, not even a unit that's left over.
- A list of favorites that's empty, or whose weights are all 0, is refused, and isn't taken to mean everyone. If it also names a missing node, it's refused for that.
- Shares from dead ends and rounding go to the favorites, so a node that no favorite leads to scores exactly 0, unless a saved score reaches it.
- The default tolerance is the same at every size. A caller gets a looser answer only by asking for one.
- Nodes are numbered by 32 bits, and only memory limits the links.
- Large weights cost no more time or memory than small ones, and a program that gives none pays nothing for them.
- A graph with no nodes is refused, since its scores couldn't add up to the total.
- Nodes that are alike in every way needn't tie. The favorites with lower numbers get the units that are left over, and links pass those on, so two hubs with a million links each can differ by a million units. They differ in the same way on every run.
- A change that equals the tolerance is within it. `converge` always runs at least one round, and its `max_rounds` counts from that call.
- A graph never gets more pieces than it has nodes and links together.
