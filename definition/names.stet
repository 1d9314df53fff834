// Which nodes a caller's graph has, and in what order.

// The nodes of an undirected graph: all that `nodes` and then the edges name, each once.
pub spec fn node_names<Name: Key + Copy>(edges: [(Name, Name)], nodes: [Name]) -> [Name] {
  names_in(edges, nodes, true)
}

// The nodes of a directed graph. They're the same, except that a self-loop names no node.
pub spec fn directed_node_names<Name: Key + Copy>(arrows: [(Name, Name)], nodes: [Name]) -> [Name] {
  names_in(arrows, nodes, false)
}

pub spec fn names_in<Name: Key + Copy>(
  edges: [(Name, Name)],
  nodes: [Name],
  loops_name_nodes: Bool,
) -> [Name] {
  decreases edges.size

  claim result.all_distinct(name => name)
  claim every name: Name {
    result.has(name)
      == (nodes.has(name)
        or any (a, b) in edges { (a == name or b == name) and (loops_name_nodes or a != b) })
  }

  (a, b) = edges.last() else return without_repeats(nodes)
  before = names_in(edges[..edges.size - 1], nodes, loops_name_nodes)
  if a == b and not loops_name_nodes { before } else { including(including(before, a), b) }
}

pub spec fn without_repeats<Name: Key + Copy>(names: [Name]) -> [Name] {
  decreases names.size

  claim result.all_distinct(name => name)
  claim every name: Name { result.has(name) == names.has(name) }

  last = names.last() else return []
  including(without_repeats(names[..names.size - 1]), last)
}

pub spec fn including<Name: Key + Copy>(names: [Name], name: Name) -> [Name] {
  if names.has(name) { names } else { names + [name] }
}
