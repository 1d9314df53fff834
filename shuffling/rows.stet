// Stores a network as a row for each node, which has its neighbors and its ties to them.

import ../definition/sums { over_each }
import ../patterns { Tie }
import ../proofs/summing { each_differs_at }

pub type TieRows { pub readonly maps: List<Map<u32, Tie>> } where maps.size <= u32.max_value()
  claim every a in 0..@maps.size {
    every b, tie in @maps[a] { b < @maps.size and b != a and tie is not :apart }
  }
  claim every a in 0..@maps.size, b in 0..@maps.size {
    tie_in(@maps, a, b) == tie_in(@maps, b, a).reversed()
  }

spec fn tie_in(maps: [Map<u32, Tie>], from: Int, to: Int) -> Tie {
  if 0 <= from < maps.size and 0 <= to <= u32.max_value() {
    maps[from].get(u32(to)) else :apart
  } else {
    :apart
  }
}

pub spec fn TieRows.tie_at(self, from: Int, to: Int) -> Tie { tie_in(@maps, from, to) }

pub spec fn TieRows.count_ties(self, node: Int, tie: Tie) -> Int {
  opaque

  over_each(@maps.size, other => Int(@tie_at(node, other) == tie))
}

pub fn TieRows.new(node_count: u32) -> TieRows {
  claim never panics
  claim result.maps.size == node_count
  claim every a in 0..node_count, b in 0..node_count { result.tie_at(a, b) is :apart }

  TieRows { maps: List.filled_by(node_count, _ => Map<u32, Tie>()) }
}

pub fn TieRows.tie(self, from: u32, to: u32) -> Tie {
  require from < @maps.size
  claim result == @tie_at(from, to)

  @maps[from].get(to) else :apart
}

pub fn TieRows.set_tie(edit self, from: u32, to: u32, tie: Tie) {
  spec before = old self
  spec n = before.maps.size
  spec was = before.tie_at(from, to)

  require from < @maps.size, to < @maps.size, from != to
  claim never panics
  claim @maps.size == n
  claim every a in 0..n, b in 0..n {
    @tie_at(a, b)
      == if a == from and b == to {
        tie
      } else if a == to and b == from {
        tie.reversed()
      } else {
        before.tie_at(a, b)
      }
  }

  claim every node in 0..n, kind: Tie {
    @count_ties(node, kind) - before.count_ties(node, kind)
      == if node == from {
        Int(tie == kind) - Int(was == kind)
      } else if node == to {
        Int(tie.reversed() == kind) - Int(was.reversed() == kind)
      } else {
        0
      }
  } by {
    each_differs_at(
      n,
      other => Int(@tie_at(node, other) == kind),
      other => Int(before.tie_at(node, other) == kind),
      if node == from { to } else { from },
    )
  }

  if tie is :apart {
    @maps[from].swap_remove(to)
    @maps[to].swap_remove(from)
  } else {
    @maps[from][to] = tie
    @maps[to][from] = tie.reversed()
  }
}
