// A slow census, written from the spec's words. It looks at every set of nodes, and shares no code
// with the package.

import census { Role, Shape }

pub data Model { counts: Map<Shape, Int>, tallies: Map<(Int, Role), Int> }

pub fn are_linked(edges: [(Int, Int)], a: Int, b: Int) -> Bool {
  a != b and (edges.has((a, b)) or edges.has((b, a)))
}

pub fn slow_clustering(node_count: Int, edges: [(Int, Int)], node: Int) -> F64 {
  var pairs = 0.0, linked = 0.0
  for a in 0..node_count {
    for b in 0..a {
      if not are_linked(edges, node, a) or not are_linked(edges, node, b) { continue }
      pairs += 1.0
      if are_linked(edges, a, b) { linked += 1.0 }
    }
  }

  if pairs == 0.0 { 0.0 } else { linked / pairs }
}

// The nodes are 0..node_count.
pub fn slow_census(node_count: Int, edges: [(Int, Int)]) -> Model {
  linked = List.filled_by(node_count, a => List.filled_by(node_count, b => are_linked(edges, a, b)))
  var model = Model { counts: Map(), tallies: Map() }
  for a in 0..node_count {
    for b in 0..a {
      for c in 0..b {
        add_set(edit model, linked, [a, b, c])
        for d in 0..c { add_set(edit model, linked, [a, b, c, d]) }
      }
    }
  }

  model
}

fn add_set(edit model: Model, linked: [List<Bool>], members: [Int]) {
  degrees = members.map(node => members.count(other => linked[node][other]))
  shape = shape_with(degrees.sorted()) else return
  model.counts.increment(shape)
  for i, node in members { model.tallies.increment((node, role_in(shape, degrees[i]))) }
}

// In so small a graph, the sorted degrees tell the shapes apart. The rest aren't connected.
fn shape_with(degrees: [Int]) -> Shape? {
  match degrees {
    [1, 1, 2] => :wedge
    [2, 2, 2] => :triangle
    [1, 1, 2, 2] => :path
    [1, 1, 1, 3] => :star
    [2, 2, 2, 2] => :square
    [1, 2, 2, 3] => :paw
    [2, 2, 3, 3] => :diamond
    [3, 3, 3, 3] => :clique
    else => none
  }
}

table role_in(shape: Shape, degree: Int) -> Role {
  :wedge    | 1 => :wedge_end
  :wedge    | _ => :wedge_center
  :triangle | _ => :triangle_corner
  :path     | 1 => :path_end
  :path     | _ => :path_middle
  :star     | 1 => :star_leaf
  :star     | _ => :star_hub
  :square   | _ => :square_corner
  :paw      | 1 => :paw_tail
  :paw      | 2 => :paw_corner
  :paw      | _ => :paw_hub
  :diamond  | 2 => :diamond_tip
  :diamond  | _ => :diamond_spine
  :clique   | _ => :clique_member
}
