// Which nodes a caller's graph has, and in what order.

// The names that get a profile: all that `nodes` and then the edges name, each once.
pub spec fn node_names<Name: Key + Copy>(edges: [(Name, Name)], nodes: [Name]) -> [Name] {
  names_in(edges, nodes, true)
}

// The nodes of a summary or a directed census. They're the same, except that a self-loop names no
// node.
pub spec fn listed_or_linked_names<Name: Key + Copy>(
  edges: [(Name, Name)],
  nodes: [Name],
) -> [Name] {
  names_in(edges, nodes, false)
}

pub spec fn names_in<Name: Key + Copy>(
  edges: [(Name, Name)],
  nodes: [Name],
  loops_name_nodes: Bool,
) -> [Name] {
  decreases edges.size

  claim result.all_distinct(name => name)
  claim every name: Name {
    result.has(name)
      == (nodes.has(name)
        or any (a, b) in edges { (a == name or b == name) and (loops_name_nodes or a != b) })
  }

  (a, b) = edges.last() else return without_repeats(nodes)
  before = names_in(edges[..edges.size - 1], nodes, loops_name_nodes)
  if a == b and not loops_name_nodes { before } else { including(including(before, a), b) }
}

pub spec fn without_repeats<Name: Key + Copy>(names: [Name]) -> [Name] {
  decreases names.size

  claim result.all_distinct(name => name)
  claim every name: Name { result.has(name) == names.has(name) }

  last = names.last() else return []
  including(without_repeats(names[..names.size - 1]), last)
}

pub spec fn including<Name: Key + Copy>(names: [Name], name: Name) -> [Name] {
  if names.has(name) { names } else { names + [name] }
}

// Whether each of `names` has its new name at the same position in `renamed`.
pub spec fn are_renamed(names: [Int], renamed: [Text], new_names: Map<Int, Text>) -> Bool {
  names.size == renamed.size
    and every at in 0..names.size { new_names.get(names[at]) == renamed[at] }
}

pub spec fn are_edges_renamed(
  edges: [(Int, Int)],
  renamed: [(Text, Text)],
  new_names: Map<Int, Text>,
) -> Bool {
  edges.size == renamed.size and every at in 0..edges.size {
    new_names.get(edges[at].0) == renamed[at].0 and new_names.get(edges[at].1) == renamed[at].1
  }
}

pub spec fn is_one_to_one(new_names: Map<Int, Text>) -> Bool {
  every a: Int, b: Int {
    a == b or not new_names.has(a) or new_names.get(a) != new_names.get(b)
  }
}
