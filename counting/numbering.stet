// Gives a caller's nodes numbers from 0, in the order that they're first named.

import ../census { TooManyNodes }
import ../definition/names { including, names_in, without_repeats }
import ../definition/shuffles { linked_names }
import ../proofs/naming { linked_nodes_are_no_more }
import ./links { Edge, are_below, has_edge }

pub data Numbered<Name: Key + Copy> {
  numbers: Map<Name, u32>,
  edges: List<Edge>,
  // How many different nodes `nodes` lists. They have the lowest numbers.
  listed_count: Size,
}

// Only a test passes a `limit`. The default is also the most that a Map can hold.
pub fn number_nodes<Name: Key + Copy>(
  edges: [(Name, Name)],
  nodes: [Name],
  loops_name_nodes: Bool,
  limit: u32 = u32.max_value(),
) -> Numbered<Name> fails TooManyNodes {
  spec names = names_in(edges, nodes, loops_name_nodes)

  claim never panics
  claim fails == (names.size > limit)
  claim if succeeds {
    are_numbered(result.numbers, names) and are_below(result.edges, names.size)
  }

  claim if succeeds { result.listed_count == without_repeats(nodes).size }
  claim if succeeds {
    every a in 0..names.size, b in 0..names.size {
      a == b or has_edge(result.edges, a, b) == edges.has((names[a], names[b]))
    }
  }

  var numbers = Map<Name, u32>(), numbered = List<Edge>()
  proof names_only_grow(edges, nodes, loops_name_nodes)
  for at, name in nodes {
    invariant are_numbered(numbers, without_repeats(nodes[..at])) and numbers.size <= limit

    prove without_repeats(nodes[..at + 1]) == including(numbers.keys(), name)
    _ = number(edit numbers, name, limit)
  }

  listed_count = numbers.size
  for at, (a, b) in edges {
    invariant are_numbered(numbers, names_in(edges[..at], nodes, loops_name_nodes))
    invariant numbers.size <= limit and are_below(numbered, numbers.size)
    invariant every (from, to) in numbered { edges.has((numbers.key_at(from), numbers.key_at(to))) }
    invariant every (from, to) in edges[..at] {
      from == to
        or numbers.has(from) and numbers.has(to) and numbered.has((numbers[from], numbers[to]))
    }

    prove names_in(edges[..at + 1], nodes, loops_name_nodes)
      == if a == b and not loops_name_nodes {
        numbers.keys()
      } else {
        including(including(numbers.keys(), a), b)
      }

    if loops_name_nodes or a != b {
      numbered.push((number(edit numbers, a, limit), number(edit numbers, b, limit)))
    }
  }

  Numbered { numbers, edges: numbered, listed_count }
}

// A shuffle numbers only the linked nodes. This counts them all, as a census would.
pub fn count_nodes<Name: Key + Copy>(
  edges: [(Name, Name)],
  nodes: [Name],
  loops_name_nodes: Bool,
) -> u32 fails TooManyNodes {
  spec names = names_in(edges, nodes, loops_name_nodes)

  claim never panics
  claim fails == (names.size > u32.max_value())
  claim if succeeds { result == names.size and linked_names(edges).size <= result }

  proof linked_nodes_are_no_more(edges, nodes, loops_name_nodes)
  u32(number_nodes(edges, nodes, loops_name_nodes).numbers.size)
}

// Fails when a census would, so that every call refuses the same graphs.
pub fn check_node_limit<Name: Key + Copy>(
  edges: [(Name, Name)],
  nodes: [Name],
  loops_name_nodes: Bool,
) fails TooManyNodes {
  claim never panics
  claim fails == (names_in(edges, nodes, loops_name_nodes).size > u32.max_value())
  claim if succeeds { linked_names(edges).size <= u32.max_value() }

  _ = count_nodes(edges, nodes, loops_name_nodes)
}

// The Map has just these names, in order, and each one's number is its position.
pub spec fn are_numbered<Name: Key + Copy>(numbers: Map<Name, u32>, names: [Name]) -> Bool {
  numbers.keys() == names and every at in 0..numbers.size { numbers.value_at(at) == at }
}

fn number<Name: Key + Copy>(edit numbers: Map<Name, u32>, name: Name, limit: u32) -> u32
    fails TooManyNodes {
  from name
  spec names = including((old numbers).keys(), name)

  proved require (every at in 0..numbers.size { numbers.value_at(at) == at })
    and numbers.size <= limit
  claim never panics
  claim fails == (names.size > limit)
  claim if succeeds {
    are_numbered(numbers, names) and result < names.size and names[result] == name
  }

  // This comes first, since adding a key to a full Map would end the program.
  if numbers.size == limit and not numbers.has(name) { fail TooManyNodes {} }
  next = u32(numbers.size)
  numbers.get_or_insert(name, next)
}

proof fn names_only_grow<Name: Key + Copy>(
  edges: [(Name, Name)],
  nodes: [Name],
  loops_name_nodes: Bool,
) {
  spec size = names_in(edges, nodes, loops_name_nodes).size

  claim every at in 0..=edges.size { names_in(edges[..at], nodes, loops_name_nodes).size <= size }
  claim every at in 0..=nodes.size { without_repeats(nodes[..at]).size <= size }
}
