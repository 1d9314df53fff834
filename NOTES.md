# Notes

## Open questions
None.

## Rules that must always hold
- **Shapes.** Each connected set of three or four nodes counts once, under the single shape that its edges form.
- **Roles.** A node's tally for a role is the number of those sets in which it holds that position, so a shape's tallies add up to its count times its size.
- **Patterns.** In a directed graph, each set of three nodes counts once, under the single pattern that its arrows form.
- **Clustering.** A node's score is the share of its pairs of neighbors that are linked, so it's from 0 to 1.
- **Summaries.** The links are half the sum of the nodes' degrees, and density, mean clustering and transitivity are always numbers from 0 to 1. Getting a summary takes no second census, and can't fail.
- **Renaming.** Renaming nodes, repeating edges or adding self-loops never changes a count or any digit of a summary, and nor does reordering edges. For one seed, the first three change no figure of a comparison either, so long as each repeat comes later in the list.
- **Size.** A graph of up to 4,294,967,295 nodes gets an answer, if memory allows, and a larger one fails with `TooManyNodes`.
- **Accuracy.** Counts are exact however large they get, and none is rounded, sampled or wrapped around. No figure is infinite or not a number, and deviations and z-scores stay accurate when huge counts differ only in their last digit.
- **Degrees.** Every shuffle keeps every node's degree, and has no self-loop or repeated edge. A directed one keeps each node's one-way arrows out, one-way arrows in and mutual pairs.
- **Comparisons.** The figures are those that a caller would get by fetching each of the shuffles and taking its census, listed nodes included. What `nodes` costs doesn't grow with the number of shuffles.
- **Repeatable shuffles.** The same network, seed and number give the same shuffle, on any number of cores, however many shuffles are asked for. Papers rely on that, so a change to the shuffles has to be announced.
- **Fair shuffles.** Every network with the same degrees is about equally likely as a shuffle, the original included. So means and deviations don't depend on which arrangement the caller starts from, even under hubs, with a few one-way arrows among mutual pairs, or in a pecking order or a nested network. The owner accepts two limits, which README.md has to give with examples: a directed dense core, and a directed network with very few arrangements.

## Other rules
- The profiles of listed nodes come before those that only the edges name.
- A node that's listed twice in `nodes` is one node, and an edge may name a node that isn't listed.
- Any Int is a seed, and any Int is a shuffle's number.
- Listed nodes count toward `TooManyNodes` in every call, even one that only fetches a shuffle.
- A shuffle's edges are sorted by the order in which the caller's edges first name their nodes, leaving out self-loops. An undirected edge starts at the node that was named first.
- A comparison of fewer than two shuffles fails with `TooFewShuffles`, even if there are too many nodes as well.
