# Notes

## Open questions
None.

## Rules that must always hold
1. No importance is lost or made up. The scores add up to exactly 10^18 at the start and after every round, whatever the weights and saved scores.
2. The same graph gets the same scores, whatever the number of threads or pieces, and whatever order its links or favorites are listed in.
3. A caller is told that the scores converged only if the last round's total change was within its tolerance.
4. Every node and link is in exactly one piece, and the pieces are equal to within one item, even if one node has all the links, and whatever they weigh. No thread is handed more than a piece's worth of links at once, or 16,384 if that's more.
5. The scores are those of the random walk. Each node passes shares along its links in proportion to their weights, and the rest restarts at the favorites in proportion to theirs. Each share is exact, however large the total weight, and is rounded down once. So multiplying the weights of one node's links, or of all the favorites, by a positive whole number changes no score in any round, and equal weights above 0, with each favorite listed once, give exactly the scores of no weights.
6. A link or a favorite that names no node is refused, and never skipped, even at weight 0. A weight outside 0 to 1,000,000 is never clamped.
7. Saving and starting again changes nothing. With the same graph and options, a walk that starts from another's scores gives, round for round, exactly the scores and changes that the other would have gone on to give.
8. A program that adds the package as README.md says can be released, whichever of the public calls it uses, with no special steps.

## Other rules
- Every link in the list counts, even one of weight 0 or one from a node to itself, and only memory limits their number. A link that's listed twice gets two shares, each with its own weight and rounding.
- A favorite that's listed twice counts once in a plain list. In a weighted list, the sum of its weights may pass 1,000,000.
- A list of favorites that names a missing node is refused for the first such node, even if its weights are all 0.
- A node that no favorite leads to scores exactly 0, unless a saved score reaches it.
- Nodes that are alike in every way needn't tie. Links pass on the units that are left over for the lowest-numbered favorites, so two hubs with a million links each can differ by a million units. They differ in the same way on every run.
- `converge` always runs at least one round, and its `max_rounds` counts from that call. A change that equals the tolerance is within it.
