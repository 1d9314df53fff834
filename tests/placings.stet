// Works out how often a few one-way arrows should fall in each of their arrangements, without
// shuffling any arrow. Each is as likely as it is that a shuffle of the mutual pairs leaves it
// room.

import census
import parallel
import random
import ./arrangements { arrangements_of }
import ./graphs { Arrows, both_ways, one_way_arrows }

// Some mutual pairs, the nodes that may get arrows, and the links among those in many shuffles.
pub type Backdrop { mutual: Arrows, nodes: List<Int>, shuffles: List<Set<(Int, Int)>> }

pub fn Backdrop.new(edges: Arrows, take nodes: List<Int>, shuffle_count: Size) -> Backdrop {
  shuffles = parallel.filled_by(shuffle_count, number => {
    shuffle = census.shuffle_edges(edges, 1, number)
    Set.of(both_ways(shuffle.filter(((a, b)) => nodes.has(a) and nodes.has(b))))
  })

  Backdrop { mutual: both_ways(edges), nodes, shuffles }
}

// Adds a few random arrows, and shuffles the whole. Returns the largest gap between how often they
// fall in an arrangement and how often they should, in standard errors.
pub fn Backdrop.gap_for_random_arrows(self, size: Size, seed: Int, edit rng: random.Rng) -> F64 {
  loop {
    arrows = @random_arrows(edit rng)
    arrangements = arrangements_of(arrows)
    if not 2 <= arrangements.size <= 6 { continue }
    rooms =
      arrangements.map(way => @shuffles.count(links => not way.any(arrow => links.has(arrow))))
    total = rooms.sum()
    if total < size { continue }

    found = parallel.filled_by(size, number => {
      one_way_arrows(census.shuffle_arrows(@mutual + arrows, seed, number))
    })

    var largest = 0.0
    for at, way in arrangements {
      gap = gap_in_shares(found.count(placed => placed == way), size, rooms[at], total)
      largest = max(largest, gap)
    }

    return largest
  }
}

// Returns up to ten one-way arrows among up to eight nodes.
fn Backdrop.random_arrows(self, edit rng: random.Rng) -> Arrows {
  nodes = rng.sample(@nodes, rng.between(3, 8))
  var arrows = Arrows()
  for _ in 0..rng.between(3, 10) {
    (a, b) = (nodes[rng.below(nodes.size)], nodes[rng.below(nodes.size)])
    if a != b and not @mutual.has((a, b)) and not arrows.has((b, a)) { arrows.push_unique((a, b)) }
  }

  arrows
}

fn gap_in_shares(part: Int, whole: Int, other_part: Int, other_whole: Int) -> F64 {
  if part * other_whole == other_part * whole { return 0.0 }
  pooled = F64(part + other_part) / F64(whole + other_whole)
  error = (pooled * (1.0 - pooled) * (1.0 / F64(whole) + 1.0 / F64(other_whole))).sqrt()
  (F64(part) / F64(whole) - F64(other_part) / F64(other_whole)).abs() / error
}
