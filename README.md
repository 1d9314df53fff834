# census
Two networks with the same number of links can have very different local textures. This Stet package measures that texture, by counting every connected three- and four-node shape exactly. It gives each node a tally of the positions that it holds and a clustering score, sums up the whole network in six numbers, and gives a directed graph a census of its three-node patterns. It can also say whether a count is unusual, by comparing it with shuffled networks of the same degrees.

## Take a census
Add the package to your program with `stet add PATH_TO_THIS_FOLDER local/census`, and pass it your edges:

```stet
import local/census

fn main() {
  edges = [("ann", "bo"), ("bo", "cy"), ("cy", "ann"), ("cy", "di")]

  found = census.count_shapes(edges)
  Console.print("{found.count(:triangle)} triangle, {found.count(:paw)} paw")  // 1 triangle, 1 paw

  cy = found.profiles["cy"]
  Console.print("{cy.tally(:paw_hub)}, {cy.clustering().to_fixed(2)}")  // 1, 0.33

  summary = found.summary()
  Console.print("{summary.links} links, {summary.transitivity}")  // 4 links, 0.6

  // The same edges, read as arrows.
  Console.print("{census.count_triads(edges).count(:cycle)} cycle")  // 1 cycle
}
```

demo/main.stet is a longer program, which takes the censuses of two networks.

A node's name can be anything that a Map can have as a key. Repeated edges and self-loops change no count. If a node has no edge to another, list it in `nodes`, as in `count_shapes(edges, nodes: ["ed"])`. An unlisted name that's only in self-loops gets a profile of zeros from `count_shapes`, but isn't a node to `summary()` or `count_triads`.

## Ask whether a count is unusual
A comparison takes the census of shuffles, which are random networks in which every node keeps its degree. In a directed one, each node keeps its one-way arrows out, its one-way arrows in and its mutual pairs.

```stet
import local/census

fn main() {
  edges = [("ann", "bo"), ("bo", "cy"), ("cy", "ann"), ("di", "ed"), ("ed", "flo"), ("flo", "di")]

  triangle = census.compare_shapes(edges, seed: 7, shuffles: 1_000).figures(:triangle)
  Console.print("{triangle.count} against {triangle.mean}")  // 2 against 0.266
  Console.print("{triangle.at_least} shuffles had as many")  // 133 shuffles had as many
  if triangle.z_score is some(z) { Console.print("z = {z.to_fixed(2)}") }  // z = 2.55

  // The first of those shuffles, which is a ring of six.
  Console.print("{census.shuffle_edges(edges, seed: 7, number: 0)}")
}
```

A large count needn't be unusual. Zachary's karate club has 45 triangles, but 2,000 shuffles with seed 7 have a mean of 39.4 and a deviation of 4.4, which is a z-score of only 1.26.

Each shape or pattern gets these figures.

| Figure | What it is |
|-|-|
| `count` | The real count |
| `mean`, `deviation` | The mean of the shuffles' counts, and their standard deviation, dividing by one less than the number of shuffles |
| `z_score` | The count minus the mean, divided by the deviation. It's `none` if the deviation is 0 |
| `at_least`, `at_most` | How many shuffles had at least the real count, and how many had at most |
| `scaled_score` | The z-score divided by the square root of the sum of the squared z-scores. Only connected shapes or patterns that have a z-score enter that sum and get one. It's `none` for the rest, and for all if the sum is 0 |

`mean` is an F64, so it rounds above 2^53. Deviations and z-scores are worked out from exact differences, and stay accurate there.

Shuffles are numbered from 0, so a comparison of 5 uses the numbers 0 to 4. The same edges, seed and number give the same shuffle on any number of cores, however many you ask for. Renaming nodes, repeating an edge later in the list and adding self-loops change no figure, but reordering or reversing edges may draw other shuffles. `nodes` belong to every shuffle, and don't change which is drawn.

## Before you rely on a comparison
**Two kinds of network are known to get unfair shuffles, and so can get wrong figures.** Both examples are from slow/kinds.stet, with seed 7.
- **A directed network with a dense core of 200 nodes may not be fully mixed.** For each b below 2,000 and each a below b, take a→b if b < 200, or if a < 200 and b − a is a multiple of 20. Then add b→a for each of those whose a + b is a multiple of 5. With 100 shuffles, `chain` gets a mean of 1,021,400 and a deviation of 1,470. Starting from a network that was shuffled 200 times over, the mean is 1.4 deviations lower.
- **A directed network with very few arrangements can favor the original and those near it,** even with nine nodes and no hub. Take a→b for all a < b from 0 to 11, but for 0→5, 1→4 and 3→6. Add 1→0, 6→0, 6→3, 6→5 and 8→6. It has six arrangements. Of 2,000 shuffles, 482 are the original, and two of the arrangements get only 5 between them. It's still uneven without the nodes 9 to 11. If the arrows that have to move at once span more than 12 nodes, some arrangements may never be reached.

The other networks that were measured looked fair, though a modest bias could have gone unseen. [MEASUREMENTS.md](MEASUREMENTS.md) has the results, and says how shuffles are made. To check your own network, shuffle a shuffle a few hundred times over and see whether the means move. Once isn't enough, and no number will reveal arrangements that are never reached.

**A shape that shuffles almost never have can swamp the scaled scores.** Its deviation is tiny, so its z-score can be huge, and every other scaled score shrinks to make room. For example, link each i from 0 to 9,999 to (i + 1) mod 10,000 and then to (i + 2) mod 10,000, and compare that with 100 shuffles. With seed 1, no shuffle has a diamond, so the diamond gets no scaled score and the triangle's is 0.562. With seed 7, one shuffle has one diamond, so the diamond's scaled score is 0.996 and the triangle's falls to 0.047. Look for means near 0 before you compare scaled scores.

**A seed's shuffles changed on 2027-01-07,** and so did the figures of comparisons. Before then, networks with large hubs, a few one-way arrows among mutual pairs, pecking orders and nested networks got unfair shuffles, so work out any figures for those again. For other networks, expect other shuffles too, and keep the earlier version if you need to repeat a paper's figures exactly. Counts, profiles and summaries haven't changed.

## The calls
| Call | What it gives |
|-|-|
| `count_shapes(edges, nodes = [])` | The census of an undirected graph |
| `.count(shape)` | How many sets of nodes form that shape |
| `.profiles` | A Map from each node's name to its profile, which has `degree`, `tally(role)` and `clustering()` |
| `.summary()` | How large the whole network is, and how clustered |
| `count_triads(arrows, nodes = [])` | The census of a directed graph |
| `.count(triad)` | How many sets of three nodes form that pattern |
| `compare_shapes(edges, seed, shuffles, nodes = [])` | How an undirected graph's counts stand against its shuffles' |
| `compare_triads(arrows, seed, shuffles, nodes = [])` | The same for a directed graph |
| `.figures(shape)`, `.figures(triad)` | The figures for that shape or pattern |
| `shuffle_edges(edges, seed, number, nodes = [])` | The edges of one shuffle of an undirected graph |
| `shuffle_arrows(arrows, seed, number, nodes = [])` | The arrows of one shuffle of a directed graph |

Counts of shapes and patterns are `i128`s, since one hub of 4 million neighbors has too many stars for an Int. Every call fails with `TooManyNodes` above 4,294,967,295 nodes. The only other failure is `TooFewShuffles`, for a comparison of fewer than two.

## Shapes and roles
A set of nodes counts once, under the shape that all of its edges form. So a triangle isn't also three wedges. `Shape.all` and `Role.all` list these, and the numbers are the usual graphlet orbits.

| Shape | Its edges | Roles |
|-|-|-|
| `wedge` | a-b-c | 1 `wedge_end` (a, c), 2 `wedge_center` (b) |
| `triangle` | a-b-c-a | 3 `triangle_corner` |
| `path` | a-b-c-d | 4 `path_end` (a, d), 5 `path_middle` (b, c) |
| `star` | a-d, b-d, c-d | 6 `star_leaf` (a, b, c), 7 `star_hub` (d) |
| `square` | a-b-c-d-a | 8 `square_corner` |
| `paw` | a-b-c-a, c-d | 9 `paw_tail` (d), 10 `paw_corner` (a, b), 11 `paw_hub` (c) |
| `diamond` | a-b-c-d-a, b-d | 12 `diamond_tip` (a, c), 13 `diamond_spine` (b, d) |
| `clique` | all six | 14 `clique_member` |

A node's degree is its number of different neighbors, which doesn't include itself. Its clustering score is the share of its pairs of neighbors that are linked, or 0 if it has no such pairs.

## The whole network
`summary()` gives six numbers, from one pass over the census's profiles. It can't fail. The first three are Ints, and the rest are F64s from 0 to 1.

| Number | What it is |
|-|-|
| `nodes` | How many nodes the network has. Listed nodes count, whether or not they have edges |
| `links` | How many pairs of nodes are linked |
| `isolated_nodes` | How many of its nodes have no neighbor |
| `density` | The links divided by the number of pairs of nodes, or 0 with fewer than two nodes |
| `mean_clustering` | The mean of the nodes' clustering scores, or 0 with no nodes. A node with fewer than two neighbors enters it with its score of 0 |
| `transitivity` | Three times the triangles, divided by the sum of that and the wedges, or 0 if there are neither |

Papers call both of the last two "the clustering coefficient", but mean clustering gives every node the same weight, while transitivity gives every pair of a node's neighbors the same weight, so hubs dominate it. The karate club has 0.57 and 0.26.

## Directed patterns
`Triad.all` lists the 16 patterns of the usual triad census. Each has its standard `code`, and `is_connected()` is false for the first three. A listed node that has no arrows counts toward just those three.

| Triad | Code | Its arrows | Triad | Code | Its arrows |
|-|-|-|-|-|-|
| `empty` | 003 | none | `feed_forward` | 030T | a→b→c, a→c |
| `lone_arrow` | 012 | a→b | `cycle` | 030C | a→b→c→a |
| `lone_mutual` | 102 | a↔b | `double_mutual` | 201 | a↔b↔c |
| `fan_out` | 021D | a←b→c | `closed_fan_out` | 120D | a←b→c, a↔c |
| `fan_in` | 021U | a→b←c | `closed_fan_in` | 120U | a→b←c, a↔c |
| `chain` | 021C | a→b→c | `closed_chain` | 120C | a→b→c, a↔c |
| `mutual_in` | 111D | a↔b←c | `almost_complete` | 210 | a↔b↔c, a→c |
| `mutual_out` | 111U | a↔b→c | `complete` | 300 | a↔b↔c↔a |

## Speed
On four cores, a census of a million nodes and 10 million edges takes about 4 seconds. A comparison of 10,000 edges with 1,000 shuffles takes from 6 to 12 seconds. [MEASUREMENTS.md](MEASUREMENTS.md#speed) has more times, and says how they grow.

## What's proved and what's tested
definition/ says what the census means, by looking at every set of nodes in turn. The claims in census.stet say that the fast code gives those same numbers, and proved.stet has the laws that follow. To judge what's proved, read those three, with the tables in shapes.stet and patterns.stet. proofs/ has only the reasons.

**These are proved** for every graph:
- **Shapes.** Each count is the number of sets of nodes that form that shape. A set has a shape exactly when it's connected, and its shape and roles are the ones drawn above.
- **Profiles.** There's one for each node, in the order that they're first named. Its degree is the node's number of neighbors, and each tally is the number of sets in which the node holds that role. A shape's tallies add up to its count times its size.
- **Clustering.** A score is the node's linked pairs of neighbors divided by all its pairs of neighbors, both as F64s, or 0 if it has no pairs. It's between 0 and 1.
- **Summaries.** The nodes, links and isolated nodes are exact, and the links are half the sum of the degrees. Density, mean clustering and transitivity are from 0 to 1, and follow the table above, apart from rounding. That the rounding is tiny is only tested. `summary()` always finishes, and never panics.
- **Directed patterns.** Each count is the number of sets of three nodes whose arrows, in some order, are those drawn above. The 16 counts add up to the number of sets of three.
- **Renaming nodes, reordering or repeating edges and adding self-loops** change no count, degree or tally in a census, and no digit of a summary. In `count_shapes`, nor does reversing an edge.
- **Size.** The counts are exact however large they get. Both censuses fail with `TooManyNodes` exactly when there are more than 4,294,967,295 nodes. Otherwise they finish with an answer, and never panic.
- **Shuffles.** Each keeps every node's degree, and has no self-loop or repeated edge. A directed one keeps each node's one-way arrows out, one-way arrows in and mutual pairs. Every move is checked as it's made, and skipped if it would break this.
- **Comparisons.** The figures are worked out from the very counts that you'd get by fetching each shuffle and taking its census, listed nodes included. `count` is the real count, and `at_least` and `at_most` say how many of those shuffles had at least and at most that. The arithmetic of the other figures is only tested.
- **For one seed,** renaming nodes, repeating an edge later in the list and adding a self-loop anywhere change no figure.
- **Shuffles and comparisons fail** exactly when the census would, or a comparison has fewer than two shuffles. Otherwise they finish with an answer, and never panic.

**The proofs have limits.**
- They say nothing about time or memory, so a graph within the limit can still be too large for your machine.
- They don't say that shuffles are fair, and would hold of one that never moved an edge. If the shuffles are unfair, every figure but `count` can mislead. See [Before you rely on a comparison](#before-you-rely-on-a-comparison).
- They cover only some types of name. Rules about one call are proved for Ints, Texts and borrowed text, and those about censuses and summaries for pairs of Ints too. Rules that relate several calls, such as those about renaming and comparisons, are proved for Ints, renamed to Texts where that applies. Other types go through the same code, and records, cases, optionals and lists are tested.
- They rely on the compiler and on Stet's standard library, including its sorts, its Map, and that searches on separate threads give what they would in turn.

Your project's first `stet prove` takes up to about three minutes longer with this package, since it proves what the package's functions require of each other.

To have your own project prove that these calls never panic, put `claim never panics` on the function that makes them, which takes about a minute more. slow/importer.sh has an example, and checks that it works. A release refuses these calls under the line `must not panic`, so write `must only panic explicitly` in its place.

**The rest is only tested.** That includes the patterns' codes, such as 021D, what `is_connected()` says of them, and that nodes are ranked by degree, which is what keeps counting fast. Means, deviations, z-scores and scaled scores are tested against exact arithmetic, up to the largest i128, and so is that they're finite. Mean clustering is tested to be within 1e-15 of a plain mean. A script checks that fewer cores give the same figures, and tests pin one seed's shuffles or figures for several kinds of network. Fairness is only tested and measured: scripts in test/ and slow/ compare the hardest kinds of network with separate samplers' figures, and random ones of those kinds with long chains of shuffles or with odds that are worked out separately. A script checks that the cost of `nodes` doesn't grow with the shuffles, and all other times are only measured.

The tests also check the proved answers on their own, in case the definition is wrong. They compare every count, every node's degree, score and tallies, and the summary with a slow census: on all graphs of five nodes, all directed graphs of four, random ones of up to 100 nodes, and graphs of up to 340,000 nodes whose tallies pass 2^32. The scripts in test/ run the larger ones, on several threads, and check counts against formulas on graphs of up to 4 million nodes. A real network's counts and some of its scores are compared with NetworkX's. `TooManyNodes` is tested with a limit of 3.
