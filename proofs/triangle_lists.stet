// A network's triangles, in the order that the search finds them.

import ../definition/network { Network }
import ../definition/sums { over_each, over_triples }
import ./neighbors { link_is_at, links_before, neighbors_above, neighbors_sum, number_of_link }
import ./orders { cube_by_lines, cube_by_sets, cube_on_line }

pub spec data Corners { low: Int, middle: Int, high: Int }

pub spec fn is_triangle(network: Network, a: Int, b: Int, c: Int) -> Bool {
  network.links(a, b) and network.links(a, c) and network.links(b, c)
}

// The number of neighbors that two nodes share.
pub spec fn in_common(network: Network, a: Int, b: Int) -> Int {
  opaque

  over_each(network.size(), c => Int(network.links(a, c) and network.links(b, c)))
}

pub proof fn in_common_fits(network: Network, a: Int, b: Int) {
  spec n = network.size()

  about in_common(network, a, b)

  claim 0 <= in_common(network, a, b) <= network.degree(b) <= n
  claim in_common(network, a, b) == in_common(network, b, a)
}

// The triangles whose lowest node is `low` or above.
pub spec fn triangles_from(network: Network, low: Int) -> [Corners] {
  decreases network.size() - low

  if low >= network.size() { return [] }
  triangles_at(network, low, 0) + triangles_from(network, low + 1)
}

// Those at `low`, from its i-th higher neighbor on.
pub spec fn triangles_at(network: Network, low: Int, i: Int) -> [Corners] {
  require i >= 0
  decreases neighbors_above(network, low).size - i

  middle = neighbors_above(network, low).get(i) else return []
  triangles_on(network, low, middle, 0) + triangles_at(network, low, i + 1)
}

// Those on the link from `low` to `middle`, from the j-th higher neighbor of `middle` on.
pub spec fn triangles_on(network: Network, low: Int, middle: Int, j: Int) -> [Corners] {
  require j >= 0
  decreases neighbors_above(network, middle).size - j

  high = neighbors_above(network, middle).get(j) else return []
  rest = triangles_on(network, low, middle, j + 1)
  if network.links(low, high) { [Corners { low, middle, high }] + rest } else { rest }
}

pub proof fn triangles_need_two_neighbors(network: Network, low: Int) {
  require neighbors_above(network, low).size < 2

  claim triangles_at(network, low, 0) == []

  if neighbors_above(network, low).get(0) is some(middle) {
    no_triangles_on(network, low, middle, 0)
  }
}

proof fn no_triangles_on(network: Network, low: Int, middle: Int, j: Int) {
  require j >= 0, every high in neighbors_above(network, middle) { not network.links(low, high) }
  decreases neighbors_above(network, middle).size - j

  claim triangles_on(network, low, middle, j) == []

  if j < neighbors_above(network, middle).size { no_triangles_on(network, low, middle, j + 1) }
}

// The list has each triangle once.
pub proof fn triangles_by_set(
  network: Network,
  f: fn(Corners) -> Int,
  sets: fn(Int, Int, Int) -> Int,
) {
  spec n = network.size()

  require every high in 0..n, middle in 0..high, low in 0..middle {
    sets(high, middle, low)
      == if is_triangle(network, low, middle, high) { f(Corners { low, middle, high }) } else { 0 }
  }

  claim triangles_from(network, 0).sum(f) == over_triples(n, sets)

  triangles_by_order(
    network,
    f,
    (low, middle, high) => if low < middle < high and is_triangle(network, low, middle, high) {
      f(Corners { low, middle, high })
    } else {
      0
    },
    sets,
  )
}

proof fn triangles_by_order(
  network: Network,
  f: fn(Corners) -> Int,
  term: fn(Int, Int, Int) -> Int,
  sets: fn(Int, Int, Int) -> Int,
) {
  spec n = network.size()

  require every low in 0..n, middle in 0..n, high in 0..n {
    term(low, middle, high)
      == if low < middle < high and is_triangle(network, low, middle, high) {
        f(Corners { low, middle, high })
      } else {
        0
      }
  }

  require every high in 0..n, middle in 0..high, low in 0..middle {
    sets(high, middle, low) == term(low, middle, high)
  }

  claim triangles_from(network, 0).sum(f) == over_triples(n, sets)

  prove every low in 0..n, middle in 0..n {
    over_each(n, high => term(low, middle, high)) == sum_on(network, low, middle, f)
  } by {
    if low < middle and network.links(low, middle) {
      sum_on_link(network, low, middle, 0, f)
      neighbors_sum(
        network,
        middle,
        middle,
        n,
        high => if network.links(low, high) { f(Corners { low, middle, high }) } else { 0 },
        high => term(low, middle, high),
      )
    }
  }

  prove every low in 0..n {
    triangles_at(network, low, 0).sum(f) == over_each(n, middle => sum_on(network, low, middle, f))
  } by {
    sum_at_node(network, low, 0, f)
    neighbors_sum(
      network,
      low,
      low,
      n,
      middle => sum_on(network, low, middle, f),
      middle => sum_on(network, low, middle, f),
    )
  }

  cube_by_lines(
    n,
    term,
    (low, middle) => sum_on(network, low, middle, f),
    low => triangles_at(network, low, 0).sum(f),
  )
  sum_from_node(network, 0, f)
  cube_by_sets(n, term, sets)
}

spec fn sum_on(network: Network, low: Int, middle: Int, f: fn(Corners) -> Int) -> Int {
  if low < middle and network.links(low, middle) {
    triangles_on(network, low, middle, 0).sum(f)
  } else {
    0
  }
}

proof fn sum_on_link(network: Network, low: Int, middle: Int, j: Int, f: fn(Corners) -> Int) {
  spec row = neighbors_above(network, middle)

  require 0 <= j <= row.size
  decreases row.size - j

  claim triangles_on(network, low, middle, j).sum(f)
    == row[j..].sum(high => if network.links(low, high) {
      f(Corners { low, middle, high })
    } else {
      0
    })

  if j < row.size { sum_on_link(network, low, middle, j + 1, f) }
}

proof fn sum_at_node(network: Network, low: Int, i: Int, f: fn(Corners) -> Int) {
  spec row = neighbors_above(network, low)

  require 0 <= i <= row.size
  decreases row.size - i

  claim triangles_at(network, low, i).sum(f)
    == row[i..].sum(middle => sum_on(network, low, middle, f))

  if i < row.size { sum_at_node(network, low, i + 1, f) }
}

proof fn sum_from_node(network: Network, from: Int, f: fn(Corners) -> Int) {
  spec n = network.size()

  require 0 <= from <= n
  decreases n - from

  claim over_each(from, low => triangles_at(network, low, 0).sum(f))
      + triangles_from(network, from).sum(f)
    == over_each(n, low => triangles_at(network, low, 0).sum(f))

  if from < n { sum_from_node(network, from + 1, f) }
}

pub spec fn has_side(corners: Corners, low: Int, high: Int) -> Bool {
  (corners.low == low or corners.middle == low) and (corners.middle == high or corners.high == high)
}

pub spec fn count_with_side(triangles: [Corners], low: Int, high: Int) -> Int {
  claim result >= 0 and result == triangles.sum(corners => Int(has_side(corners, low, high)))

  first = triangles.first() else return 0
  Int(has_side(first, low, high)) + count_with_side(triangles[1..], low, high)
}

// A link is a side of one triangle for each neighbor that its ends share.
pub proof fn triangles_with_side(network: Network, low: Int, high: Int) {
  spec n = network.size()

  require low < high, network.links(low, high)

  claim count_with_side(triangles_from(network, 0), low, high) == in_common(network, low, high)

  triangles_by_set(
    network,
    corners => Int(has_side(corners, low, high)),
    (a, b, c) => Int(
      is_triangle(network, a, b, c) and (b == low or c == low) and (a == high or b == high)
    ),
  )
  cube_by_sets(
    n,
    (a, b, c) => Int(a == low and b == high and is_triangle(network, a, b, c)),
    (a, b, c) => Int(
      is_triangle(network, a, b, c) and (b == low or c == low) and (a == high or b == high)
    ),
  )
  cube_on_line(
    n,
    (a, b, c) => Int(a == low and b == high and is_triangle(network, a, b, c)),
    low,
    high,
    c => Int(network.links(low, c) and network.links(high, c)),
  )
}

// Whether each link's count, with the unvisited triangles on it, is what its ends have in common.
pub spec fn are_shared_neighbors(counts: [u32], network: Network, unvisited: [Corners]) -> Bool {
  every high in 0..network.size(), low in 0..high {
    link = number_of_link(network, low, high)
    if network.links(low, high) {
      link < counts.size
        and counts[link] + count_with_side(unvisited, low, high)
          == in_common(network, low, high)
          <= u32.max_value()
    }
  }
}

pub proof fn all_sides_are_unvisited(counts: [u32], network: Network) {
  require counts.size == links_before(network, network.size()), every count in counts { count == 0 }

  claim are_shared_neighbors(counts, network, triangles_from(network, 0))

  prove every high in 0..network.size(), low in 0..high {
    if network.links(low, high) {
      number_of_link(network, low, high) < counts.size
        and count_with_side(triangles_from(network, 0), low, high)
          == in_common(network, low, high)
          <= u32.max_value()
    }
  } by {
    triangles_with_side(network, low, high)
    link_is_at(network, low, high)
  }
}
