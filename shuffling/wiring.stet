// A network that can be rewired, though only in ways that keep every node's degrees. An undirected
// network is one whose ties are all mutual.

import ../counting/links { Edge }
import ../patterns { Tie, tie_with }

// Each node's row has its neighbors, with the ties as that node sees them.
pub type Wiring { rows: List<Map<u32, Tie>> }

pub fn Wiring.new(node_count: u32, arrows: [Edge]) -> Wiring {
  var wiring = Wiring { rows: List.filled_by(node_count, _ => Map<u32, Tie>()) }
  for (from, to) in arrows {
    if from != to {
      wiring.set_tie(from, to, tie_with(true, wiring.tie(from, to).has_arrow_in))
    }
  }

  wiring
}

pub fn Wiring.node_count(self) -> u32 { u32(@rows.size) }

pub fn Wiring.tie(self, from: u32, to: u32) -> Tie { @rows[from].get(to) else :apart }

// Returns how many other nodes have this tie with the node.
pub fn Wiring.count(self, node: u32, wanted: Tie) -> Int {
  if wanted is :apart { return @rows.size - 1 - @rows[node].size }
  @rows[node].count((_, tie) => tie == wanted)
}

pub fn Wiring.row(self, node: u32) -> read Map<u32, Tie> { @rows[node] }

// Returns every arrow, in order.
pub fn Wiring.arrows(self) -> List<Edge> {
  var arrows = List<Edge>()
  for from in 0..@node_count() {
    for to, tie in @rows[from] {
      if tie.has_arrow_out { arrows.push((u32(from), to)) }
    }
  }

  arrows.sort()
  arrows
}

// Has `a` and `b` exchange their ties to `c`, and their ties to `d`, if each then gets back the tie
// that it gave. Returns whether they did. If `c` is `b`, the ties are those between `a` and `b`, so
// the swap reverses the cycle of `a`, `b` and `d`.
pub fn Wiring.swap(edit self, a: u32, b: u32, c: u32, d: u32) -> Bool {
  if a == b or c == d or a == c or a == d or b == d { return false }
  opposite = if c == b { a } else { c }
  (first, second) = (@tie(a, c), @tie(b, opposite))
  if first == second or @tie(a, d) != second or @tie(b, d) != first { return false }

  @set_tie(a, c, second)
  @set_tie(b, d, second)
  @set_tie(b, opposite, first)
  @set_tie(a, d, first)
  true
}

// Gives the nodes in `group` the ties among themselves that their positions have in `part`, if that
// keeps their degrees.
pub fn Wiring.rearrange(edit self, group: [u32], part: Wiring) {
  if not @can_become(group, part) { return }
  for a in 0..group.size {
    for b in 0..a { @set_tie(group[a], group[b], part.tie(u32(a), u32(b))) }
  }
}

fn Wiring.can_become(self, group: [u32], part: Wiring) -> Bool {
  for a in 0..group.size {
    var gained = [0; 4]
    for b in 0..group.size {
      if a != b and group[a] == group[b] { return false }
      gained[Int(part.tie(u32(a), u32(b)))] += 1
      gained[Int(@tie(group[a], group[b]))] -= 1
    }

    if gained != [0; 4] { return false }
  }

  true
}

fn Wiring.set_tie(edit self, from: u32, to: u32, tie: Tie) {
  if tie is :apart {
    @rows[from].swap_remove(to)
    @rows[to].swap_remove(from)
  } else {
    @rows[from][to] = tie
    @rows[to][from] = tie.reversed()
  }
}
