// A slow census, written from the spec's words. It looks at every set of nodes, and shares no code
// with the package.

import census { Role, Shape, Summary, Triad }

pub data Model { counts: Map<Shape, Int>, tallies: Map<(Int, Role), Int> }

pub fn are_linked(edges: [(Int, Int)], a: Int, b: Int) -> Bool {
  a != b and (edges.has((a, b)) or edges.has((b, a)))
}

pub fn slow_clustering(node_count: Int, edges: [(Int, Int)], node: Int) -> F64 {
  var pairs = 0.0, linked = 0.0
  for a in 0..node_count {
    for b in 0..a {
      if not are_linked(edges, node, a) or not are_linked(edges, node, b) { continue }
      pairs += 1.0
      if are_linked(edges, a, b) { linked += 1.0 }
    }
  }

  if pairs == 0.0 { 0.0 } else { linked / pairs }
}

// The nodes are 0..node_count.
pub fn slow_census(node_count: Int, edges: [(Int, Int)]) -> Model {
  linked = List.filled_by(node_count, a => List.filled_by(node_count, b => are_linked(edges, a, b)))
  var model = Model { counts: Map(), tallies: Map() }
  for a in 0..node_count {
    for b in 0..a {
      for c in 0..b {
        add_set(edit model, linked, [a, b, c])
        for d in 0..c { add_set(edit model, linked, [a, b, c, d]) }
      }
    }
  }

  model
}

fn add_set(edit model: Model, linked: [List<Bool>], members: [Int]) {
  degrees = members.map(node => members.count(other => linked[node][other]))
  shape = shape_with(degrees.sorted()) else return
  model.counts.increment(shape)
  for i, node in members { model.tallies.increment((node, role_in(shape, degrees[i]))) }
}

// In so small a graph, the sorted degrees tell the shapes apart. The rest aren't connected.
pub fn shape_with(degrees: [Int]) -> Shape? {
  match degrees {
    [1, 1, 2] => :wedge
    [2, 2, 2] => :triangle
    [1, 1, 2, 2] => :path
    [1, 1, 1, 3] => :star
    [2, 2, 2, 2] => :square
    [1, 2, 2, 3] => :paw
    [2, 2, 3, 3] => :diamond
    [3, 3, 3, 3] => :clique
    else => none
  }
}

pub table role_in(shape: Shape, degree: Int) -> Role {
  :wedge    | 1 => :wedge_end
  :wedge    | _ => :wedge_center
  :triangle | _ => :triangle_corner
  :path     | 1 => :path_end
  :path     | _ => :path_middle
  :star     | 1 => :star_leaf
  :star     | _ => :star_hub
  :square   | _ => :square_corner
  :paw      | 1 => :paw_tail
  :paw      | 2 => :paw_corner
  :paw      | _ => :paw_hub
  :diamond  | 2 => :diamond_tip
  :diamond  | _ => :diamond_spine
  :clique   | _ => :clique_member
}

// A network's nodes are those that are listed or linked to another. All are below `limit`.
pub fn slow_summary(limit: Int, edges: [(Int, Int)], listed: [Int]) -> Summary {
  var nodes = 0, links = 0, isolated_nodes = 0, pairs = 0, scores = 0.0
  for a in 0..limit {
    has_neighbor = edges.any(((from, to)) => from != to and (from == a or to == a))
    if not has_neighbor and not listed.has(a) { continue }
    pairs += nodes
    nodes += 1
    scores += slow_clustering(limit, edges, a)
    if not has_neighbor { isolated_nodes += 1 }
    for b in 0..a { links += Int(are_linked(edges, a, b)) }
  }

  counts = slow_census(limit, edges).counts
  (closed, open) = (3 * (counts.get(:triangle) else 0), counts.get(:wedge) else 0)
  Summary {
    nodes,
    links,
    isolated_nodes,
    density: if nodes < 2 { 0.0 } else { F64(links) / F64(pairs) },
    mean_clustering: if nodes == 0 { 0.0 } else { scores / F64(nodes) },
    transitivity: if closed + open == 0 { 0.0 } else { F64(closed) / F64(closed + open) },
  }
}

// One drawing of each pattern, on the nodes 0, 1 and 2.
fn drawing(triad: Triad) -> List<(Int, Int)> {
  match triad {
    :empty => []
    :lone_arrow => [(0, 1)]
    :lone_mutual => [(0, 1), (1, 0)]
    :fan_out => [(1, 0), (1, 2)]
    :fan_in => [(0, 1), (2, 1)]
    :chain => [(0, 1), (1, 2)]
    :mutual_in => [(0, 1), (1, 0), (2, 1)]
    :mutual_out => [(0, 1), (1, 0), (1, 2)]
    :feed_forward => [(0, 1), (1, 2), (0, 2)]
    :cycle => [(0, 1), (1, 2), (2, 0)]
    :double_mutual => [(0, 1), (1, 0), (1, 2), (2, 1)]
    :closed_fan_out => [(1, 0), (1, 2), (0, 2), (2, 0)]
    :closed_fan_in => [(0, 1), (2, 1), (0, 2), (2, 0)]
    :closed_chain => [(0, 1), (1, 2), (0, 2), (2, 0)]
    :almost_complete => [(0, 1), (1, 0), (1, 2), (2, 1), (0, 2)]
    :complete => [(0, 1), (1, 0), (1, 2), (2, 1), (0, 2), (2, 0)]
  }
}

const drawings: List<List<(Int, Int)>> = Triad.all.map(triad => drawing(triad).sorted())

// A set of three nodes forms a pattern if, in some order, their arrows are those of its drawing.
pub fn slow_triads(node_count: Int, arrows: [(Int, Int)]) -> Map<Triad, Int> {
  var counts = Map<Triad, Int>()
  for a in 0..node_count {
    for b in 0..a {
      for c in 0..b {
        orders = [[a, b, c], [a, c, b], [b, a, c], [b, c, a], [c, a, b], [c, b, a]]
        views = orders.map(order => arrows_among(order, arrows))
        for i, triad in Triad.all {
          if views.has(drawings[i]) { counts.increment(triad) }
        }
      }
    }
  }

  counts
}

// Returns the arrows among these nodes, in order, with each node named by its position.
fn arrows_among(members: [Int], arrows: [(Int, Int)]) -> List<(Int, Int)> {
  pairs = [(0, 1), (0, 2), (1, 0), (1, 2), (2, 0), (2, 1)]
  pairs.filter(((from, to)) => arrows.has((members[from], members[to])))
}
