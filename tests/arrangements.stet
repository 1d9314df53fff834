// What a shuffle has to keep, and every network that keeps it, found by trial. It shares no code
// with the package.

import ./graphs { Arrows }

// A node's one-way arrows out, its one-way arrows in and its mutual pairs.
pub type Degrees = [Int; 3]

pub fn degrees_of(arrows: [(Int, Int)]) -> Map<Int, Degrees> {
  distinct = Set.of(arrows.filter(((a, b)) => a != b))
  var degrees = Map<Int, Degrees>()
  for (a, b) in distinct {
    if distinct.has((b, a)) {
      degrees.get_or_insert(a, [0, 0, 0])[2] += 1
    } else {
      degrees.get_or_insert(a, [0, 0, 0])[0] += 1
      degrees.get_or_insert(b, [0, 0, 0])[1] += 1
    }
  }

  degrees
}

// Whether it has the same degrees, and no self-loop or repeat.
pub fn is_arrangement_of(shuffle: [(Int, Int)], arrows: [(Int, Int)]) -> Bool {
  shuffle.all(((a, b)) => a != b)
    and Set.of(shuffle).size == shuffle.size
    and degrees_of(shuffle) == degrees_of(arrows)
}

// Returns every network that has the same degrees, each with its arrows sorted.
pub fn arrangements_of(arrows: [(Int, Int)]) -> List<Arrows> {
  degrees = degrees_of(arrows)
  var search = Search { names: degrees.keys(), needed: degrees.values(), chosen: [], found: [] }
  search.go_on(0, 1)
  search.found
}

type Search { names: List<Int>, needed: List<Degrees>, chosen: Arrows, found: List<Arrows> }

// Tries each way to join the nodes a and b, and then goes on to the next pair.
// allow(may-not-terminate): each call moves on to a later pair, and there are only so many.
fn Search.go_on(edit self, a: Int, b: Int) {
  if a == @names.size {
    @found.push(@chosen.sorted())
    return
  }

  left = @needed[a].sum()
  if left > @names.size - b { return }
  if left == 0 {
    if @may_finish(a + 1) { @go_on(a + 1, a + 2) }
    return
  }

  @go_on(a, b + 1)
  for (mine, theirs) in [(0, 1), (1, 0), (2, 2)] {
    if @needed[a][mine] == 0 or @needed[b][theirs] == 0 { continue }
    size = @chosen.size
    if mine != 1 { @chosen.push((@names[a], @names[b])) }
    if mine != 0 { @chosen.push((@names[b], @names[a])) }
    @needed[a][mine] -= 1
    @needed[b][theirs] -= 1
    @go_on(a, b + 1)
    @needed[a][mine] += 1
    @needed[b][theirs] += 1
    @chosen.truncate(size)
  }
}

// A quick test that saves most of the search in a pecking order. No node can need more links than
// there are others left, and the first few can't send more arrows to the rest than there are pairs.
fn Search.may_finish(self, from: Int) -> Bool {
  rest = @needed[from..]
  var sent = 0
  for at, degrees in rest {
    sent += degrees[0] - degrees[1]
    if degrees.sum() >= rest.size or sent > (at + 1) * (rest.size - at - 1) { return false }
  }

  true
}

// Says how unevenly these shuffles fall on the arrangements, as a chi-squared statistic that's been
// made a standard normal score (Wilson and Hilferty). A fair draw passes 5 once in three million.
pub fn unevenness(shuffles: [Arrows], arrangements: [Arrows]) -> F64 {
  var times = Map.of(arrangements, arrangement => (arrangement, 0))
  for shuffle in shuffles { times[shuffle.sorted()] += 1 }
  if times.size == 1 { return 0.0 }

  expected = F64(shuffles.size) / F64(times.size)
  var squares = 0.0
  for _, count in times { squares += (F64(count) - expected).powi(2) / expected }
  freedom = F64(times.size - 1)
  variance = 2.0 / (9.0 * freedom)
  ((squares / freedom).pow(1.0 / 3.0) - 1.0 + variance) / variance.sqrt()
}
