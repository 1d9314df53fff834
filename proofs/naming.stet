// Which nodes a graph's lists name, and in what order. Renaming, later repeats and self-loops don't
// change that order.

import ../definition/names {
  are_edges_renamed, are_renamed, including, is_one_to_one, names_in, without_repeats,
}
import ../definition/shuffles { linked_names }

pub proof fn linked_nodes_are_no_more<Name: Key + Copy>(
  edges: [(Name, Name)],
  nodes: [Name],
  loops_name_nodes: Bool,
) {
  claim linked_names(edges).size <= names_in(edges, nodes, loops_name_nodes).size

  pigeonhole(linked_names(edges), name => name, names_in(edges, nodes, loops_name_nodes))
}

pub proof fn listed_names_come_first<Name: Key + Copy>(edges: [(Name, Name)], nodes: [Name]) {
  spec names = names_in(edges, nodes, true)
  spec listed = without_repeats(nodes)

  decreases edges.size

  claim listed.size <= names.size and every at, name in listed { names[at] == name }

  if edges.size > 0 { listed_names_come_first(edges[..edges.size - 1], nodes) }
}

pub proof fn idle_edge_names_no_node(edges: [(Int, Int)], nodes: [Int], at: Int, edge: (Int, Int)) {
  require 0 <= at <= edges.size
  require edge.0 == edge.1 or edges[..at].has(edge) or edges[..at].has((edge.1, edge.0))
  decreases edges.size

  claim names_in(edges[..at] + [edge] + edges[at..], nodes, false) == names_in(edges, nodes, false)

  if at < edges.size {
    fewer = edges[..edges.size - 1]
    idle_edge_names_no_node(fewer, nodes, at, edge)
  }
}

proof fn renaming_keeps_including(
  names: [Int],
  renamed: [Text],
  new_names: Map<Int, Text>,
  name: Int,
  new_name: Text,
) {
  require is_one_to_one(new_names),
    are_renamed(names, renamed, new_names),
    new_names.get(name) == new_name

  claim are_renamed(including(names, name), including(renamed, new_name), new_names)
}

proof fn renaming_keeps_listed_order(nodes: [Int], new_nodes: [Text], new_names: Map<Int, Text>) {
  require is_one_to_one(new_names), are_renamed(nodes, new_nodes, new_names)
  decreases nodes.size

  claim are_renamed(without_repeats(nodes), without_repeats(new_nodes), new_names)

  last = nodes.size - 1
  if last >= 0 {
    renaming_keeps_listed_order(nodes[..last], new_nodes[..last], new_names)
  }
}

pub proof fn renaming_keeps_order(
  edges: [(Int, Int)],
  nodes: [Int],
  new_edges: [(Text, Text)],
  new_nodes: [Text],
  new_names: Map<Int, Text>,
) {
  require is_one_to_one(new_names),
    are_renamed(nodes, new_nodes, new_names),
    are_edges_renamed(edges, new_edges, new_names)
  decreases edges.size

  claim are_renamed(names_in(edges, nodes, false), names_in(new_edges, new_nodes, false), new_names)

  last = edges.size - 1
  if last < 0 {
    renaming_keeps_listed_order(nodes, new_nodes, new_names)
  } else {
    (a, b) = edges[last]
    (new_a, new_b) = new_edges[last]
    names = names_in(edges[..last], nodes, false)
    renamed = names_in(new_edges[..last], new_nodes, false)
    renaming_keeps_order(edges[..last], nodes, new_edges[..last], new_nodes, new_names)
    renaming_keeps_including(names, renamed, new_names, a, new_a)
    renaming_keeps_including(including(names, a), including(renamed, new_a), new_names, b, new_b)
  }
}
