// Graphs of any size whose whole census is known. Their nodes come in groups, and those of one
// group are all joined in the same way. So the model only has to look at one set of nodes for each
// choice of groups, and multiply by the number of sets that are like it.

import census { Role, Shape, Summary, Triad }
import ./checks { check_equal }
import ./model { role_in, shape_with, slow_triads }

// Each node of the group `a` has an arrow to each other node of `b` if `joined[a][b]`.
pub type Groups { sizes: List<Int>, joined: List<List<Bool>> }

pub fn Groups.new(sizes: [Int], joins: [(Int, Int)]) -> Groups {
  var joined = List.filled(sizes.size, List.filled(sizes.size, false))
  for (a, b) in joins { joined[a][b] = true }
  Groups { sizes, joined }
}

// A node's name is its group, and its position in that group.
type Node = (Int, Int)

fn Groups.members(self, group: Int) -> List<Node> {
  List.filled_by(@sizes[group], at => (group, at))
}

fn Groups.nodes(self) -> List<Node> {
  List.filled_by(@sizes.size, group => @members(group)).flat_map(members => members)
}

// A group that's joined to itself gets self-loops too.
fn Groups.arrows(self) -> List<(Node, Node)> {
  var arrows = List<(Node, Node)>()
  for a, row in @joined {
    for b, is_joined in row {
      if not is_joined { continue }
      for i in 0..@sizes[a] {
        for j in 0..@sizes[b] { arrows.push(((a, i), (b, j))) }
      }
    }
  }

  arrows
}

fn Groups.are_linked(self, a: Int, b: Int) -> Bool { @joined[a][b] or @joined[b][a] }

// Returns the number of sets that have one node for each of these groups, which are in order.
fn sets_like(sizes: [Int], groups: [Int]) -> i128 {
  var sets = i128(1)
  for at, group in groups {
    taken = groups[..at].count(other => other == group)
    sets = sets * (sizes[group] - taken) / (taken + 1)
  }

  sets
}

// Visits each choice of three or four groups that some set of nodes has.
fn Groups.each_choice(self, visit: fn([Int], i128)) {
  for a in 0..@sizes.size {
    for b in 0..=a {
      for c in 0..=b {
        triples = sets_like(@sizes, [a, b, c])
        if triples == 0 { continue }
        visit([a, b, c], triples)
        for d in 0..=c {
          quadruples = sets_like(@sizes, [a, b, c, d])
          if quadruples > 0 { visit([a, b, c, d], quadruples) }
        }
      }
    }
  }
}

// `tallies` has each group's total for each role.
data Expected { counts: [i128; Shape.all.size], tallies: List<[i128; Role.all.size]> }

fn Groups.expected_shapes(self) -> Expected {
  var counts = [i128(0); Shape.all.size]
  var tallies = List.filled(@sizes.size, [i128(0); Role.all.size])
  @each_choice((groups, sets) => {
    degrees = groups.map(a => groups.count(b => @are_linked(a, b)) - Int(@are_linked(a, a)))
    shape = shape_with(degrees.sorted()) else return
    counts[Int(shape)] += sets
    for at, group in groups { tallies[group][Int(role_in(shape, degrees[at]))] += sets }
  })

  Expected { counts, tallies }
}

// Returns the degree and the clustering score of each node in a group.
fn Groups.expected_neighborhood(self, group: Int) -> (Int, F64) {
  neighbors = List.filled_by(@sizes.size, other => {
    if @are_linked(group, other) { @sizes[other] - Int(other == group) } else { 0 }
  })

  var pairs = 0, linked = 0
  for a in 0..@sizes.size {
    for b in 0..=a {
      found = Int(sets_like(neighbors, [a, b]))
      pairs += found
      if @are_linked(a, b) { linked += found }
    }
  }

  (neighbors.sum(), if pairs == 0 { 0.0 } else { F64(linked) / F64(pairs) })
}

// Panics unless every count is right, and every node's degree, score and tallies, and the summary.
pub fn Groups.check_shapes(self) {
  found = census.count_shapes(@arrows(), @nodes())
  expected = @expected_shapes()
  for shape in Shape.all {
    check_equal(shape.name, found.count(shape), expected.counts[Int(shape)])
  }

  check_equal("profiles", found.profiles.size, @sizes.sum())
  for group, size in @sizes {
    (degree, score) = @expected_neighborhood(group)
    for node in @members(group) {
      profile = found.profiles[node]
      check_equal("degree", profile.degree, degree)
      check_equal("clustering", profile.clustering(), score)
      for role in Role.all {
        check_equal(role.name, profile.tally(role) * size, expected.tallies[group][Int(role)])
      }
    }
  }

  @check_summary(found.summary(), expected)
}

fn Groups.check_summary(self, found: Summary, expected: Expected) {
  var degrees = 0, isolated_nodes = 0, scores = 0.0
  for group, size in @sizes {
    (degree, score) = @expected_neighborhood(group)
    degrees += size * degree
    if degree == 0 { isolated_nodes += size }
    scores += F64(size) * score
  }

  nodes = @sizes.sum()
  check_equal("nodes", found.nodes, nodes)
  check_equal("twice the links", 2 * found.links, degrees)
  check_equal("isolated nodes", found.isolated_nodes, isolated_nodes)
  check_equal("density", found.density, F64(degrees) / F64(nodes * (nodes - 1)))

  mean = scores / F64(nodes)
  if not ((found.mean_clustering - mean).abs() <= 1e-15) {
    panic("mean clustering: found {found.mean_clustering}, but expected {mean}")
  }

  closed = 3 * expected.counts[Int(Shape.triangle)]
  all = closed + expected.counts[Int(Shape.wedge)]
  check_equal(
    "transitivity",
    found.transitivity,
    if all == 0 { 0.0 } else { F64(closed) / F64(all) },
  )
}

// Panics unless the count of every directed pattern is right.
pub fn Groups.check_triads(self) {
  var expected = [i128(0); Triad.all.size]
  @each_choice((groups, sets) => {
    if groups.size != 3 { return }
    pairs = [(0, 1), (0, 2), (1, 0), (1, 2), (2, 0), (2, 1)]
    arrows = pairs.filter(((from, to)) => @joined[groups[from]][groups[to]])
    for triad, count in slow_triads(3, arrows) { expected[Int(triad)] += sets * count }
  })

  found = census.count_triads(@arrows(), @nodes())
  for triad in Triad.all {
    check_equal(triad.name, found.count(triad), expected[Int(triad)])
  }
}
