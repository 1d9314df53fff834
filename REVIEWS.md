# Reviews

## 2027-01-07, at 5edf682
Three bugs, all of them unfair shuffles. They break rule 12 of NOTES.md, that every network with the same degrees is about equally likely, and give wrong figures without warning. I found nothing wrong in the censuses or the summary.

### 1. Under a large hub, shuffles keep the original's texture
**Input.** An undirected network of 9,145 edges, like one person's contacts. Node 0 is linked to each of 1 to 9,000, and those edges come first. Nodes 1 to 10 are all linked to each other, and 11 to 210 are linked in pairs, as 11-12, 13-14 and so on. Call `compare_shapes(edges, seed: 7, shuffles: 1_000)`.

**Right answer.** Node 0 is linked to every node in every arrangement, so a fair shuffle is the hub plus a fair shuffle of the other 145 edges. A separate program of plain swaps on those gave the first row below. The package agrees with it if the hub has only the 210 neighbors that have other links.

| | Mean squares | Their z-score | Shuffles with no square | Mean cliques |
|-|-|-|-|-|
| Fair | 1.4 | -0.8 | 37% | 1.7 |
| The package | 16.81 | -2.75 | 0 of 1,000 | 36.571 |

**What it did.** It reports that having no square is highly unusual, when it's ordinary. Seed 8 does the same. The mean squares are 1.42 with a hub of 500 neighbors, 2.05 with 1,000 and 6.09 with 2,000, though they should never change. A hub that skips every tenth node gives 16.3, and `compare_triads` is affected too. README.md warned of no such case for undirected networks.

### 2. A few one-way arrows among many mutual pairs never move
**Input.** The karate club of tests/club.stet, with each friendship as two arrows, and then the one-way arrows 0→33, 33→16 and 16→11. Call `compare_triads(arrows, seed: 7, shuffles: 10_000)`, and look at `almost_complete` (210), whose real count is 4.

**Right answer.** The one-way arrows can be 0→33→16→11 or 0→16→33→11. About 87% of the networks with these degrees have the second. That comes from 30,000 separate shuffles of the friendships, counting those that leave room for each chain. So the mean is about 3.8, the deviation 2.6 and the z-score 0.1.

**What it did.** It gave a mean of 9.68, a deviation of 1.61, a z-score of -3.52 and an `at_most` of 2, so an ordinary count looks very rare. All 10,000 shuffles from `shuffle_arrows` have the first chain. Started from a network of the same degrees that has the second, they all have the second, and the mean is 2.96. Four other chains that I tried were stuck too. README.md's warning was only about networks with very few arrangements, and this one has a vast number.

### 3. A directed dense core is far from mixed
**Input.** The directed "core with a fringe" of slow/texture.stet, with twice the nodes and 45,480 arrows. For each b below 2,000 and each a below b, there's an arrow a→b if b < 200, or if a < 200 and b - a is a multiple of 20. After those comes b→a for each of them whose a + b is a multiple of 5. Call `compare_triads(arrows, seed: 7, shuffles: 100)`, and look at `chain` (021C).

**Right answer.** Networks with the same degrees have the same mean, up to chance, which is about 12 here. I shuffled this one 400 times over, each time taking shuffle 0 of the last, with seeds from 50 up. That network's mean is 1,097,861, and it may still be falling.

**What it did.** The original's mean is 1,100,207, with a deviation of 117, so it's 20 deviations away. The mean is 1,099,721 after 8 shuffles over and 1,098,560 after 100. After just one it hasn't moved, so README.md's advice to shuffle the shuffles can miss this. README.md said that larger cores weren't measured, but the worst that it reported was a third of a deviation.

### For the owner to decide
- **Is a known bias acceptable in a directed network that has very few arrangements?** README.md names this gap. I put 20 random networks of six nodes under a hub that has mutual pairs with them and with 2,000 leaves. One has two arrangements, and 72% of 200 shuffles were the original. With 100 leaves, all 21 that I tried looked fair.
- **Is a name that's only in self-loops one of a summary's nodes?** It's the open question in NOTES.md. The edges 1-2, 2-3, 3-1, 4-4 give four profiles, but 3 nodes, a density of 1 and a mean clustering of 1. Someone who averages the profiles' scores gets 0.75.

### What else I tried
All of it went through a separate program that imports the package, and nothing else was wrong.
- Every count, tally, score, summary and directed pattern against a brute-force census, on 1,500 random graphs with repeats, self-loops, listed nodes and the largest and smallest Ints as names.
- Every figure of both comparisons against exact arithmetic on the fetched shuffles, with extreme seeds. One core gives the same figures as four, and the comparisons in README.md come out as it says.
- Seeds and numbers near 0 and at the ends of Int. The only repeats that I saw were of shuffles whose numbers differ by a multiple of 2^62, which hurts nobody.
- An undirected dense core of 37,900 edges, whose means didn't move with more shuffling.
- Times. A thousand shuffles of 10,000 edges would take at most 30 s, going by 40 shuffles of each of 12 kinds of network, such as stars, tournaments and complete bipartite graphs. A clique of 1,500 nodes, a grid of a million, one edge repeated 3 million times and names that differ only in their high bits are each counted in under 10 s.
