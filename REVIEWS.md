# Reviews

## 2027-01-07, at 5edf682
Three bugs, all of them unfair shuffles. They break rule 12 of NOTES.md, that every network with the same degrees is about equally likely, and give wrong figures without warning. I found nothing wrong in the censuses or the summary.

### 1. Under a large hub, shuffles keep the original's texture
**Input.** An undirected network of 9,145 edges, like one person's contacts. Node 0 is linked to each of 1 to 9,000, and those edges come first. Nodes 1 to 10 are all linked to each other, and 11 to 210 are linked in pairs, as 11-12, 13-14 and so on. Call `compare_shapes(edges, seed: 7, shuffles: 1_000)`.

**Right answer.** Node 0 is linked to every node in every arrangement, so a fair shuffle is the hub plus a fair shuffle of the other 145 edges. A separate program of plain swaps on those gave the first row below. The package agrees with it if the hub has only the 210 neighbors that have other links.

| | Mean squares | Their z-score | Shuffles with no square | Mean cliques |
|-|-|-|-|-|
| Fair | 1.4 | -0.8 | 37% | 1.7 |
| The package | 16.81 | -2.75 | 0 of 1,000 | 36.571 |

**What it did.** It reports that having no square is highly unusual, when it's ordinary. Seed 8 does the same. The mean squares are 1.42 with a hub of 500 neighbors, 2.05 with 1,000 and 6.09 with 2,000, though they should never change. A hub that skips every tenth node gives 16.3, and `compare_triads` is affected too. README.md warned of no such case for undirected networks.

### 2. A few one-way arrows among many mutual pairs never move
**Input.** The karate club of tests/club.stet, with each friendship as two arrows, and then the one-way arrows 0→33, 33→16 and 16→11. Call `compare_triads(arrows, seed: 7, shuffles: 10_000)`, and look at `almost_complete` (210), whose real count is 4.

**Right answer.** The one-way arrows can be 0→33→16→11 or 0→16→33→11. About 87% of the networks with these degrees have the second. That comes from 30,000 separate shuffles of the friendships, counting those that leave room for each chain. So the mean is about 3.8, the deviation 2.6 and the z-score 0.1.

**What it did.** It gave a mean of 9.68, a deviation of 1.61, a z-score of -3.52 and an `at_most` of 2, so an ordinary count looks very rare. All 10,000 shuffles from `shuffle_arrows` have the first chain. Started from a network of the same degrees that has the second, they all have the second, and the mean is 2.96. Four other chains that I tried were stuck too. README.md's warning was only about networks with very few arrangements, and this one has a vast number.

### 3. A directed dense core is far from mixed
**Input.** The directed "core with a fringe" of slow/texture.stet, with twice the nodes and 45,480 arrows. For each b below 2,000 and each a below b, there's an arrow a→b if b < 200, or if a < 200 and b - a is a multiple of 20. After those comes b→a for each of them whose a + b is a multiple of 5. Call `compare_triads(arrows, seed: 7, shuffles: 100)`, and look at `chain` (021C).

**Right answer.** Networks with the same degrees have the same mean, up to chance, which is about 12 here. I shuffled this one 400 times over, each time taking shuffle 0 of the last, with seeds from 50 up. That network's mean is 1,097,861, and it may still be falling.

**What it did.** The original's mean is 1,100,207, with a deviation of 117, so it's 20 deviations away. The mean is 1,099,721 after 8 shuffles over and 1,098,560 after 100. After just one it hasn't moved, so README.md's advice to shuffle the shuffles can miss this. README.md said that larger cores weren't measured, but the worst that it reported was a third of a deviation.

### For the owner to decide
- **Is a known bias acceptable in a directed network that has very few arrangements?** README.md names this gap. I put 20 random networks of six nodes under a hub that has mutual pairs with them and with 2,000 leaves. One has two arrangements, and 72% of 200 shuffles were the original. With 100 leaves, all 21 that I tried looked fair.
- **Is a name that's only in self-loops one of a summary's nodes?** It's the open question in NOTES.md. The edges 1-2, 2-3, 3-1, 4-4 give four profiles, but 3 nodes, a density of 1 and a mean clustering of 1. Someone who averages the profiles' scores gets 0.75.

### What else I tried
All of it went through a separate program that imports the package, and nothing else was wrong.
- Every count, tally, score, summary and directed pattern against a brute-force census, on 1,500 random graphs with repeats, self-loops, listed nodes and the largest and smallest Ints as names.
- Every figure of both comparisons against exact arithmetic on the fetched shuffles, with extreme seeds. One core gives the same figures as four, and the comparisons in README.md come out as it says.
- Seeds and numbers near 0 and at the ends of Int. The only repeats that I saw were of shuffles whose numbers differ by a multiple of 2^62, which hurts nobody.
- An undirected dense core of 37,900 edges, whose means didn't move with more shuffling.
- Times. A thousand shuffles of 10,000 edges would take at most 30 s, going by 40 shuffles of each of 12 kinds of network, such as stars, tournaments and complete bipartite graphs. A clique of 1,500 nodes, a grid of a million, one edge repeated 3 million times and names that differ only in their high bits are each counted in under 10 s.

## 2027-01-07, at 9aa2cd8
A second review of the same code, which looked where the first didn't. Three more bugs. Two are unfair shuffles (rule 12 of NOTES.md), in networks that aren't among the three kinds that README.md says can get them. The third is a slow call. Ranges below include both ends, and edges are in the order given.

### 1. Several hubs make shuffles unfair, though none has most of the edges
**Input.** An undirected network of 9,140 edges, like five teams and their leaders. Each x from 5 to 8,999 has the edge (x % 5, x), so each hub has a fifth of the edges. Then come (a, b) for each b from 100 to 109 and each a from 100 below b. Last come 200-201, 202-203 and so on to 398-399. Call `compare_shapes(edges, seed: 7, shuffles: 1_000)`, and look at `clique`, whose real count is 210.

**Right answer.** The first row is from a separate program of plain swaps, with 5,000 tries for each edge before the first sample and 200 between samples. Another seed gave a mean of 131.4.

| | Mean | Deviation | z-score | Shuffles with at least 210 |
|-|-|-|-|-|
| Fair | 131.9 | 17.4 | 4.5 | 0 of 1,000 |
| The package | 177.15 | 24.87 | 1.32 | 105 of 1,000 |

**What it did.** It reports a highly unusual count as ordinary. Seed 8 does the same. With two hubs (x % 2, from x = 2), the mean is 73 where 10.6 is right. With ten hubs, 20,000 nodes and a clique of 30, the mean triangles are 3,585 where 3,160 is right, nearly 7 deviations off. This resembles the last review's first bug, so try any cure for that one on these too.

### 2. Large pecking orders and nested networks get deviations several times too large
**Input.** A pecking order of the nodes 0 to 99, with ten draws. For each b and each a below it, there's an arrow a→b. After those comes (99 - 3i)→3i, for i from 0 to 9. Call `compare_triads(arrows, seed: 7, shuffles: 1_000)`, and look at `closed_chain` (120C), whose real count is 710.

**Right answer.** A mean of 54, a deviation of 9 and a z-score of about 74. That's from a separate program of single swaps and cycle reversals, with 400 samples over 5 billion tries. The package agrees if it's started from a network that it has shuffled 200 times over.

**What it did.** It gave a mean of 65.9, a deviation of 31.6 and a z-score of 20.4. The count is unusual either way, but the figures that a paper would print are wrong. With 200 nodes and the arrows (199 - 3i)→3i, the deviation is 91 where about 9 is right, going by 200 shuffles over.

An undirected network does it too. Take (a, b) for each b below 400 and each a below b, where a + b < 400, and leave out 0-1. With the same seed and number, `path` gets a deviation of 141 and a z-score of -7.2, where the separate program gives 42 and -24. With 200 nodes it was right.

### 3. Listing many nodes makes a directed comparison take minutes
**Input.** 100 arrows in a large population, as in an outbreak in a city. For each i below 50, there are i→(i + 1) % 50 and i→(i + 7) % 50. Call `compare_triads(arrows, seed: 7, shuffles: 10_000, nodes)`, where `nodes` lists 0 to 999,999.

**Right answer.** The figures in seconds. Listed nodes don't change which shuffles are drawn, and only their number matters to the counts. Without `nodes` the call takes 6 s, and `compare_shapes` with them takes 2 s.

**What it did.** It took 126 s on four cores. The extra time grows with the listed nodes times the shuffles.

### For the owner to decide
- **Is a strong bias acceptable in a directed network of only 8 to 12 nodes?** README.md names the gap of networks with very few arrangements, but its example is under a large hub, and its samples of 4 to 7 nodes were all even. It needs no hub. Of 128 random pecking orders of 8 or 9 nodes, with draws and from 2 to 6 arrangements, 7 were plainly uneven. Both cases below are of 10,000 shuffles with seed 7, against a full list of the arrangements.
  - Take a→b for all a < b from 0 to 8, and then 7→3, 7→5 and 8→5. There are two arrangements, with the same counts, and 9,566 shuffles were the original. With the nodes 0 to 11, it's 9,997.
  - Take a→b for all a < b from 0 to 7 but for 0→7. Add 3→0, 4→0, 4→1, and arrows from 7 to each of 1 to 6. There are three arrangements, and about 70% of the shuffles were the original. So the mean of `cycle` is 0.30 where 2/3 is right.

### What else I tried
All of it went through separate programs that import the package, and nothing else was plainly wrong.
- Means against the separate samplers or against many shuffles over, on about 60 networks like real ones: scale-free, grown by copying, trade webs, food webs, dependencies, transitive closures, and tournaments with draws and gaps. Apart from those like bugs 1 and 2, the largest gap was 0.4 of a deviation, which samples of 100 or 200 can't tell from chance.
- 400 random directed networks of 5 to 8 nodes, with 2,000 shuffles each against all their arrangements. Only the one of 8 nodes above was uneven. Tournaments of up to 200 nodes with one upset get the right mean number of upsets.
- Eleven other types of name, such as odd and very long texts, i128s, arrays, nested lists, records and cases. All give the same counts, summary, means and shuffle as Ints. So do 64 sets of calls from a parallel loop.
- Comparisons of no edges and of too few shuffles, a million shuffles of a star (2 s), the times of small directed networks, and `stet release` in a program that makes every call.
