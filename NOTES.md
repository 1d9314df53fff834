# Notes

## Open questions
None.

## Rules that must always hold
1. Each connected set of three or four nodes counts once, under the single shape that its edges form.
2. A node's tally for a role is the number of those sets in which it holds that position, so a shape's tallies add up to its count times its size.
3. Renaming nodes, reordering or repeating edges, or adding self-loops never changes a count.
4. In a directed graph, each set of three nodes counts once, under the single pattern that its arrows form.
5. A clustering score is the share of a node's pairs of neighbors that are linked, so it's between 0 and 1.
6. Counts are exact however large they get. None is rounded, sampled or wrapped around.
7. A graph of up to 4,294,967,295 nodes gets an answer, if memory allows, and a larger one fails with `TooManyNodes`.
8. Every shuffle keeps every node's degree, and has no self-loop or repeated edge. A directed one keeps each node's one-way arrows out, one-way arrows in and mutual pairs.
9. A comparison's figures are those that a caller would get by fetching each of its shuffles and taking the census, listed nodes included.
10. For one seed, renaming nodes, repeating an edge later in the list or adding self-loops anywhere changes no figure.
11. The same network, seed and number give the same shuffle, on any number of cores, however many shuffles are asked for. Papers rely on that, so a change to the mixing has to be announced.
12. Every network with the same degrees is about equally likely as a shuffle, the original included. So means and deviations don't depend on which arrangement the caller starts from, even under hubs, with a few one-way arrows among mutual pairs, or in a pecking order or a nested network. The owner accepts two limits, which README.md has to give with examples: a directed dense core, and a directed network with very few arrangements.
13. No figure is infinite or not a number, and deviations and z-scores stay accurate when huge counts differ only in their last digit.
14. A summary's links are half the sum of the nodes' degrees.
15. Density, mean clustering and transitivity are always numbers from 0 to 1.
16. Getting a summary takes no second census, and can't fail.
17. What `nodes` costs a comparison doesn't grow with the number of shuffles.

## Other rules
- Profiles come in the order that the nodes are first named, by `nodes` and then by the edges.
- A node's degree is its number of different neighbors, which doesn't include itself.
- A node that's listed twice in `nodes` is one node, and an edge may name a node that isn't listed.
- `summary().nodes` can be less than `profiles.size`, since a name that's only in self-loops isn't one of a summary's nodes unless it's listed.
- Renaming nodes, reordering or repeating edges and adding self-loops don't change a summary's fractions either, even in their last digit.
- Shuffles are numbered from 0, so a comparison of 5 uses the numbers 0 to 4. Any Int is a seed, and any Int is a shuffle's number.
- `nodes` never changes which shuffle is drawn. Its nodes count toward the limit, and toward the three directed patterns that aren't connected.
- A shuffle's edges are sorted by the order in which the caller's edges first name their nodes, leaving out self-loops. An undirected edge starts at the node that was named first.
- A comparison of fewer than two shuffles fails with `TooFewShuffles`, even if there are too many nodes as well.
