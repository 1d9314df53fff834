// Reduces a caller's network to what its shuffles depend on, and puts its names on a shuffle.

import ../census { TooManyNodes }
import ../counting/links { Edge }
import ../counting/numbering { number_nodes }

// The nodes that have links, in the order that those first name them, and the arrows among them,
// each once and in order. Repeats and self-loops leave no mark on it, so they change no shuffle.
pub data Start<Name: Key + Copy> { names: List<Name>, arrows: List<Edge> }

// Each edge becomes two arrows.
pub fn undirected_start<Name: Key + Copy>(edges: [(Name, Name)]) -> Start<Name> fails TooManyNodes {
  numbered = number_nodes(edges, [], loops_name_nodes: false)
  arrows = numbered.edges + numbered.edges.map(((a, b)) => (b, a))
  Start { names: numbered.numbers.keys(), arrows: distinct_arrows(arrows) }
}

pub fn directed_start<Name: Key + Copy>(arrows: [(Name, Name)]) -> Start<Name> fails TooManyNodes {
  numbered = number_nodes(arrows, [], loops_name_nodes: false)
  Start { names: numbered.numbers.keys(), arrows: distinct_arrows(numbered.edges) }
}

fn distinct_arrows(arrows: [Edge]) -> List<Edge> {
  var distinct = arrows.filter(((from, to)) => from != to)
  distinct.sort()
  distinct.dedup()
  distinct
}

pub fn Start.node_count(self) -> u32 { u32(@names.size) }

pub fn Start.named(self, edges: [Edge]) -> List<(Name, Name)> {
  edges.map(((a, b)) => (@names[a], @names[b]))
}
