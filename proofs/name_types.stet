// A generic function is proved only for the types that it's called with. These calls never run, but
// have every claim in census.stet proved for names that are text, as well as for Ints.

import ../census

// Names that are written in quotes are borrowed.
pub fn call_with_borrowed_text(edges: [(Str, Str)], nodes: [Str], seed: Int, number: Int) {
  make_every_call(edges, nodes, seed, number)
}

pub fn call_with_owned_text(edges: [(Text, Text)], nodes: [Text], seed: Int, number: Int) {
  make_every_call(edges, nodes, seed, number)
}

fn make_every_call<Name: Key + Copy>(edges: [(Name, Name)], nodes: [Name], seed: Int, number: Int) {
  _ = census.count_shapes(edges, nodes).summary()
  _ = census.count_triads(edges, nodes)
  _ = census.shuffle_edges(edges, seed, number, nodes)
  _ = census.shuffle_arrows(edges, seed, number, nodes)
  _ = census.compare_shapes(edges, seed, number, nodes)
  _ = census.compare_triads(edges, seed, number, nodes)
}
