# Notes

## Open questions
- **Does the directed census include patterns that aren't connected?** The spec says "connected" only of the undirected shapes. The usual triad census has 16 patterns, of which 3 aren't connected, so all 16 are counted, and each says whether it's connected.
- **Is a name that appears only in self-loops a node?** It gets a profile, of zeros. But the directed census leaves it out unless the caller lists it as a node, because one more node would change the counts of the 3 patterns that aren't connected, and a self-loop must never change a count. NetworkX counts it as a node, so for the arrows 1→2 and 3→3 it finds one `lone_arrow`, and this package finds none. And the profile of zeros lowers an average that a caller takes over all profiles.
- **What is the clustering score of a node with fewer than two neighbors?** It's 0, as in most tools, although the share is 0 out of 0.
- **Does a program that says `must not panic` have to be able to use this package?** Today its release is refused, since Stet doesn't accept the package's claims as proof of its guards there. README.md says what to write instead. Putting that line in census.stet isn't enough. The other way is to prove some 150 guards without claims, or to test for them at run time and fail.

## Rules that must always hold
1. Each connected set of three or four nodes counts once, under the single shape that its edges form.
2. A node's tally for a role is the number of those sets in which it holds that position, so a shape's tallies add up to its count times its size.
3. Renaming nodes, reordering or repeating edges, or adding self-loops never changes a count.
4. In a directed graph, each set of three nodes counts once, under the single pattern that its arrows form.
5. A clustering score is the share of a node's pairs of neighbors that are linked, so it's between 0 and 1.
6. Counts are exact however large they get. None is rounded, sampled or wrapped around.
7. A graph of up to 4,294,967,295 nodes gets an answer, if memory allows, and a larger one fails with `TooManyNodes`.

## Other rules
- Profiles come in the order that the nodes are first named, by `nodes` and then by the edges.
- A node's degree is its number of different neighbors, which doesn't include itself.
- A node that's listed twice in `nodes` is one node, and an edge may name a node that isn't listed.
