// Chooses which nodes trade and take detours together. Nodes of about the same degrees have the
// most to exchange. Mixing never changes a degree, so this choice favors no network.

import random
import ./wiring { Wiring }

// The nodes in two orders, each in runs of equals. A node's standing is its arrows out less its
// arrows in, which tells nodes apart in a pecking order, where all have about the same degree.
pub type Partners { pub readonly node_count: u32, by_degree: Runs, by_standing: Runs }
  claim are_runs_below(@by_degree, @node_count) and are_runs_below(@by_standing, @node_count)

type Runs = List<List<u32>>

spec fn are_runs_below(runs: Runs, node_count: Int) -> Bool {
  every run in runs {
    every node in run { node < node_count }
  }
}

pub fn Partners.new(wiring: Wiring, nodes: [u32]) -> Partners {
  proved require wiring.has_all(nodes)
  claim never panics
  claim result.node_count == wiring.node_count()

  degrees = List.filled_by(wiring.node_count(), at => {
    node = u32(at)
    standing = wiring.count(node, :outgoing) - wiring.count(node, :incoming)
    (Int(wiring.degree(node)), standing, wiring.count(node, :mutual))
  })

  standings = degrees.map(((degree, standing, mutual)) => (standing, degree, mutual))
  Partners {
    node_count: wiring.node_count(),
    by_degree: runs_of(nodes, degrees),
    by_standing: runs_of(nodes, standings),
  }
}

fn runs_of(nodes: [u32], keys: [(Int, Int, Int)]) -> Runs {
  proved require every node in nodes { node < keys.size }
  claim never panics
  claim are_runs_below(result, keys.size)

  var keyed = nodes.map(node => (keys[node], node))
  keyed.sort()
  keyed.chunks_by(node => node.0).map(run => run.map(node => node.1))
}

pub fn Partners.run_count(self) -> Size { @by_degree.size }

// A draw ends by stirring this many nodes at a time, so that unequal ones meet too.
const nodes_per_stir = 6

// Returns the nodes in an order that puts partners side by side.
pub fn Partners.draw(self, edit rng: random.Rng) -> List<u32> {
  claim never panics
  claim terminates
  claim every node in result { node < @node_count }

  runs = @either_order(edit rng)
  var order = stir_runs(runs, reach: 1, offset: 0, edit rng)
  var start = 0, end = 1 + rng.below(nodes_per_stir)
  while start < order.size {
    rng.shuffle(edit order[start..min(end, order.size)])
    start = end
    end += nodes_per_stir
  }

  order
}

// The same, but a node's partner is any of those in a stretch of `reach` runs.
pub fn Partners.draw_within(self, reach: Int, edit rng: random.Rng) -> List<u32> {
  require reach > 0
  claim never panics
  claim every node in result { node < @node_count }

  runs = @either_order(edit rng)
  offset = rng.below(reach)
  stir_runs(runs, reach, offset, edit rng)
}

fn Partners.either_order(self, edit rng: random.Rng) -> [List<u32>] {
  from self

  if rng.below(2) == 0 { @by_degree } else { @by_standing }
}

// Joins the runs, and stirs the nodes of `reach` of them at a time. The first stretch ends with the
// run at `offset`.
inline fn stir_runs(runs: [List<u32>], reach: Int, offset: Int, edit rng: random.Rng) -> List<u32> {
  var order = List<u32>(), start = 0
  for at, equals in runs {
    order.extend(equals)
    if at % reach == offset or at == runs.size - 1 {
      rng.shuffle(edit order[start..])
      start = order.size
    }
  }

  order
}
