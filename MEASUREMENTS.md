# Measurements
This page says how shuffles are made, how fair they were measured to be, and how long each call takes. [README.md](README.md) says how to use the package, and gives the [two kinds of network](README.md#before-you-rely-on-a-comparison) that are known to get unfair shuffles.

## How a shuffle is made
Each shuffle is mixed afresh from the original, in rounds of these moves. Every move is as likely as the one that undoes it, so long mixing favors no network.
- **Swaps.** Two random links exchange ends, with one try for every two links. In a dense network, the gaps are swapped instead. A rare kind of link gets more tries.
- **Swaps in tiers.** Where hubs hold most of the links, the rest get tries of their own.
- **Trades.** Nodes of like degrees pair off, and deal out afresh the neighbors that they don't share. This also reverses cycles of three arrows, and turns a→b→c→d into a→c→b→d, which swaps can't do.
- **Sweeps.** Nodes pair off for small trades, first at random and then ever closer in degrees. These are for pecking orders and nested networks, and for the few nodes that have a rare kind of link.
- **Recasts,** if there are hubs and one-way arrows. A hub's link changes its direction, or changes between one-way and mutual, and three other links make up for it.
- **Detours,** if there are one-way arrows. Within groups of 12 nodes, links are swapped through self-loops and repeats until there are none again.

A large, sparse network gets 12 rounds, and a small or dense one up to 112. One whose degrees plainly allow no other arrangement, such as a star or a clique, gets none.

## How fair the shuffles are
Three programs measure the result. Gaps are in standard errors, and chance alone seldom takes one past 4.
- **slow/fairness.stet** lists every arrangement of a random network that has from 2 to 100, and tests whether at least 200 shuffles fall on them evenly. They did for all 1,684 undirected and 1,847 directed networks of 4 to 7 nodes, and for all 79 pecking orders of 20 nodes. With six nodes under a hub of 100 more leaves, they did for all 76 undirected and 91 directed ones.
- **slow/texture.stet** takes 17 strongly textured networks of about 5,000 to 12,000 edges, such as circles, cliques, hubs and dense cores. It compares the mean counts and surviving edges of 200 shuffles with those of 200 that were mixed five times as long. The largest gap was 2.4.
- **slow/kinds.stet** takes the kinds that are hardest to shuffle, as tests/hard_networks.stet builds them. It compares 1,000 shuffles with 1,000 from long chains, in which each is a shuffle of the one before. The table shows one count's mean and deviation, and the largest gap in the mean or variance of any count.

| Network | Count | Shuffles | Long chains | Gap |
|-|-|-|-|-|
| 5 hubs, 2,000 nodes | `clique` | 107.0 ± 18.3 | 108.5 ± 18.7 | 2.0 |
| 5 hubs, 40,000 nodes | `clique` | 138.6 ± 16.2 | 139.2 ± 15.9 | 1.2 |
| 10 hubs, 20,000 nodes | `clique` | 11,120 ± 451 | 11,151 ± 460 | 1.9 |
| 5 hubs, 4,000 nodes, arrows either way or both | 300 | 8.5 ± 4.4 | 8.7 ± 4.3 | 2.1 |
| One hub, 1,000 neighbors | `square` | 1.4 ± 1.6 | 1.4 ± 1.6 | 2.0 |
| One hub, 3,000 neighbors | `square` | 1.4 ± 1.7 | 1.5 ± 1.7 | 1.8 |
| One hub, 40,000 neighbors | `square` | 1.4 ± 1.8 | 1.5 ± 1.8 | 1.2 |
| A pecking order of 60, with 10 draws | 120C | 57.6 ± 10.9 | 57.7 ± 10.8 | 0.8 |
| A pecking order of 200, with 10 draws | 120C | 54.0 ± 9.4 | 53.3 ± 8.9 | 1.9 |
| A pecking order of 400, with 10 draws | 120C | 53.7 ± 8.9 | 53.9 ± 9.5 | 2.0 |
| A pecking order of 150, with 60 draws | 120C | 676.3 ± 53.0 | 672.1 ± 53.0 | 1.7 |
| Nested, 100 nodes | `path` | 328.3 ± 18.2 | 329.1 ± 18.5 | 1.9 |
| Nested, 200 nodes | `path` | 681.0 ± 28.1 | 679.7 ± 28.0 | 1.8 |
| Nested, 800 nodes, with 200 shuffles | `path` | 2,785 ± 54 | 2,783 ± 55 | 1.8 |

It also adds 30 random sets of up to ten one-way arrows to a network of mutual pairs. Each arrangement of those arrows should be as common, in 500 shuffles, as the shuffles of the mutual pairs that leave it room. With 78, 283 and 2,745 mutual pairs, the largest gaps were 2.1, 2.2 and 2.4.

These measurements would miss a modest bias toward one arrangement, or about a fifth of a deviation in a mean, and twice that with 200 shuffles.

## Speed
No four-node shape is listed one by one. Cliques are counted with bit sets, and the rest follow from degrees and shared neighbors. With m edges, that takes O(m√m) time, and at worst O(m²/64) more for the cliques of a dense graph. `count_shapes` uses up to three cores. These times are from bench/main.stet on a four-core machine, where it peaked at 800 MB.

| Random graph | `count_shapes` | `count_triads` |
|-|-|-|
| 1 million nodes, 10 million edges | 4 s | 3 s |
| The same, with large hubs | 5 s | 3 s |
| 2,000 nodes, half of all pairs linked | 4 s | 2 s |

A summary of a million nodes takes about 15 ms more, and only if you ask for it.

A comparison uses up to four cores, and keeps four shuffles in memory at once, with a few hundred bytes of counts for each of the others. Most of its time goes on mixing. It reads `nodes` once, however many shuffles there are.

| Random graph | `compare_shapes` | `compare_triads` |
|-|-|-|
| 4,000 nodes, 10,000 edges, 1,000 shuffles | 6 s | 7 s |
| The same, with large hubs | 8 s | 12 s |
| 200 nodes, half of all pairs linked, 1,000 shuffles | 16 s | 23 s |
| 100,000 nodes, 1 million edges, 4 shuffles | 14 s | 14 s |

Networks that need sweeps take longer for their size. A thousand shuffles take 9 s for five hubs with 9,000 edges, 6 s for a pecking order of 100, and 40 s for a nested network of 40,000 edges.
