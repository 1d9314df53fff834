// Reduces a caller's network to what its shuffles depend on, and puts its names on a shuffle.

import ../census { TooManyNodes }
import ../counting/links { Edge, are_below, has_edge }
import ../counting/numbering { number_nodes }
import ../definition/network { Network, network_of }
import ../definition/shuffles { has_same_degrees, has_same_ties, is_simple, linked_names }
import ../proofs/degrees {
  has_arrows_of, mutual_pairs_give_degrees, pairs_links_of, pairs_stay_mutual,
  same_arrows_give_same_ties,
}
import ../proofs/numbered { numbered_network }
import ./mixing { shuffled }

// The nodes that have links, in the order that those first name them, and the arrows among them,
// each once and in order. Repeats and self-loops leave no mark on it, so they change no shuffle.
pub type Start<Name: Key + Copy> { pub readonly names: List<Name>, pub readonly arrows: List<Edge> }
  claim @names.size <= u32.max_value() and @names.all_distinct(name => name)
  claim are_below(@arrows, @names.size) and @arrows.strictly_sorted((a, b) => a < b)

// An undirected edge becomes two arrows.
pub fn start_of<Name: Key + Copy>(edges: [(Name, Name)], is_directed: Bool) -> Start<Name>
    fails TooManyNodes {
  spec names = linked_names(edges)

  claim never panics
  claim fails == (names.size > u32.max_value())
  claim if succeeds {
    result.names == names and every a in 0..names.size, b in 0..names.size {
      has_edge(result.arrows, a, b)
        == (a != b
          and (edges.has((names[a], names[b]))
            or not is_directed and edges.has((names[b], names[a]))))
    }
  }

  numbered = number_nodes(edges, [], loops_name_nodes: false)
  Start { names: numbered.numbers.keys(), arrows: distinct_arrows(numbered.edges, is_directed) }
}

fn distinct_arrows(edges: [Edge], is_directed: Bool) -> List<Edge> {
  claim never panics
  claim every a: u32, b: u32 {
    result.has((a, b)) == (a != b and (edges.has((a, b)) or not is_directed and edges.has((b, a))))
  }

  claim result.strictly_sorted((a, b) => a < b)

  var arrows = List<Edge>()
  for (a, b) in edges {
    if a == b { continue }
    arrows.push((a, b))
    if not is_directed { arrows.push((b, a)) }
  }

  arrows.sort()
  arrows.dedup()
  arrows
}

pub fn Start.linked_count(self) -> u32 { u32(@names.size) }

pub spec fn Start.network(self) -> Network { numbered_network(@names.size, @arrows) }

pub fn Start.shuffled_arrows(
  self,
  seed: Int,
  number: Int,
  original: ProofOnly<Network>,
) -> List<(Name, Name)> {
  proved require has_arrows_of(@network(), original)
  claim never panics
  claim is_simple(result, @names) and has_same_ties(network_of(@names, result), original)
  claim has_arrows_of(
    numbered_network(@names.size, shuffled(@linked_count(), @arrows, seed, number)),
    network_of(@names, result),
  )

  arrows = shuffled(@linked_count(), @arrows, seed, number)
  named = @named(arrows)
  proof {
    same_arrows_give_same_ties(@network(), original)
    same_arrows_give_same_ties(numbered_network(@names.size, arrows), network_of(@names, named))
  }

  named
}

pub fn Start.shuffled_edges(
  self,
  seed: Int,
  number: Int,
  original: ProofOnly<Network>,
) -> List<(Name, Name)> {
  proved require pairs_links_of(@network(), original)
  claim never panics
  claim is_simple(result, @names) and every (a, b) in result { not result.has((b, a)) }
  claim has_same_degrees(network_of(@names, result), original)
  claim pairs_links_of(
    numbered_network(@names.size, shuffled(@linked_count(), @arrows, seed, number)),
    network_of(@names, result),
  )

  arrows = shuffled(@linked_count(), @arrows, seed, number)
  spec paired = numbered_network(@names.size, arrows)
  proof pairs_stay_mutual(paired, @network())
  named = @named(arrows.filter(((a, b)) => a < b))
  proof {
    mutual_pairs_give_degrees(@network(), original)
    mutual_pairs_give_degrees(paired, network_of(@names, named))
  }

  named
}

fn Start.named(self, edges: [Edge]) -> List<(Name, Name)> {
  proved require are_below(edges, @names.size) and edges.all_distinct(edge => edge)
  proved require every (a, b) in edges { a != b }
  claim never panics
  claim is_simple(result, @names)
  claim every a in 0..@names.size, b in 0..@names.size {
    result.has((@names[a], @names[b])) == has_edge(edges, a, b)
  }

  edges.map(((a, b)) => (@names[a], @names[b]))
}
