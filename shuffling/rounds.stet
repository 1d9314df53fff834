// Decides how long to mix a network. That depends only on its degrees, so it favors no arrangement.

import ../patterns { Tie }
import ./wiring { Wiring }

// A large, sparse network loses its texture in about half of these.
const least_rounds = 12

// A small network has few moves in a round, and more rounds cost it little. A dense core blocks
// most moves. So either gets a share of these as well.
const most_extra_rounds = 100

// A network whose links have this many ends gets half of the extra rounds for being small.
const small_network_ends = 200

pub fn round_count(wiring: Wiring) -> Size {
  claim never panics
  claim terminates

  var degrees = List<Size>(), ends = i128(0)
  for node in 0..wiring.node_count() {
    invariant degrees.size == node and ends == degrees.sum() and 0 <= ends <= node * u32.max_value()

    degrees.push(wiring.degree(u32(node)))
    ends += degrees[node]
  }

  if ends == 0 or is_plainly_fixed(wiring) { return 0 }

  core = i128(core_size(degrees))
  for_core = most_extra_rounds * core * core / ends
  for_smallness = most_extra_rounds * small_network_ends / (ends + small_network_ends)
  least_rounds + Int(max(for_smallness, for_core))
}

// Returns the largest k such that k nodes have at least k neighbors each.
fn core_size(degrees: [Size]) -> Size {
  claim result <= degrees.size and result * result <= degrees.sum()

  sorted = degrees.sorted()
  var size = 0
  while size < sorted.size and sorted[sorted.size - 1 - size] > size { size += 1 }

  spec core = sorted[sorted.size - size..]
  proof sum_bounds(core, degree => degree, size, Size.largest())
  size
}

// A node that has the same tie to all the others has no choice, and can be set aside. If they all
// can be in turn, as in a star or a clique, the network has no other arrangement.
fn is_plainly_fixed(wiring: Wiring) -> Bool {
  claim never panics

  // For each count and tie, how many nodes have that many of that tie.
  var holders = List.filled(wiring.node_count(), [0; 4])
  for node in 0..wiring.node_count() {
    for at, tie in Tie.all {
      invariant every row in holders, kind in 0..4 { row[kind] <= node + Int(kind < at) }

      holders[wiring.count(u32(node), tie)][at] += 1
    }
  }

  // Every node that's left has these ties to those that were set aside.
  var aside = [0; 4]
  for others in reverse 1..holders.size {
    tie = Tie.all.first_where(tie => holders[aside[Int(tie)] + others][Int(tie)] > 0)
      else return false
    holders[aside[Int(tie)] + others][Int(tie)] -= 1
    aside[Int(tie.reversed())] += 1
  }

  true
}
