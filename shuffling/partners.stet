// Chooses which nodes trade and take detours together. Nodes of about the same degrees have the
// most to exchange. Mixing never changes a degree, so this choice favors no network.

import random
import ./wiring { Wiring }

// The nodes in two orders, each in runs of equals. A node's standing is its arrows out less its
// arrows in, which tells nodes apart in a pecking order, where all have about the same degree.
pub type Partners { pub readonly node_count: u32, by_degree: Runs, by_standing: Runs }
  claim are_runs_below(@by_degree, @node_count) and are_runs_below(@by_standing, @node_count)

type Runs = List<List<u32>>

spec fn are_runs_below(runs: Runs, node_count: Int) -> Bool {
  every run in runs {
    every node in run { node < node_count }
  }
}

// Nodes are stirred in groups of this many, so that unequal ones meet too.
const group_size = 6

pub fn Partners.new(wiring: Wiring, nodes: [u32]) -> Partners {
  proved require wiring.has_all(nodes)
  claim never panics
  claim result.node_count == wiring.node_count()

  degrees = List.filled_by(wiring.node_count(), at => {
    node = u32(at)
    standing = wiring.count(node, :outgoing) - wiring.count(node, :incoming)
    (Int(wiring.degree(node)), standing, wiring.count(node, :mutual))
  })

  standings = degrees.map(((degree, standing, mutual)) => (standing, degree, mutual))
  Partners {
    node_count: wiring.node_count(),
    by_degree: runs_of(nodes, degrees),
    by_standing: runs_of(nodes, standings),
  }
}

fn runs_of(nodes: [u32], keys: [(Int, Int, Int)]) -> Runs {
  proved require every node in nodes { node < keys.size }
  claim never panics
  claim are_runs_below(result, keys.size)

  var keyed = nodes.map(node => (keys[node], node))
  keyed.sort()
  keyed.chunks_by(node => node.0).map(run => run.map(node => node.1))
}

pub fn Partners.run_count(self) -> Size { @by_degree.size }

// Returns the nodes in an order that puts partners side by side.
pub fn Partners.draw(self, edit rng: random.Rng) -> List<u32> {
  claim never panics
  claim terminates
  claim every node in result { node < @node_count }

  runs = if rng.below(2) == 0 { @by_degree } else { @by_standing }
  var order = List<u32>()
  for equals in runs {
    start = order.size
    order.extend(equals)
    rng.shuffle(edit order[start..])
  }

  var start = 0, end = 1 + rng.below(group_size)
  while start < order.size {
    rng.shuffle(edit order[start..min(end, order.size)])
    start = end
    end += group_size
  }

  order
}

// The same, but the nodes of `reach` runs at a time are stirred together.
pub fn Partners.draw_within(self, reach: Int, edit rng: random.Rng) -> List<u32> {
  require reach > 0
  claim never panics
  claim every node in result { node < @node_count }

  runs = if rng.below(2) == 0 { @by_degree } else { @by_standing }
  offset = rng.below(reach)
  var order = List<u32>(), start = 0
  for at, equals in runs {
    order.extend(equals)
    if at % reach == offset or at == runs.size - 1 {
      rng.shuffle(edit order[start..])
      start = order.size
    }
  }

  order
}
