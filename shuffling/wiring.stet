// A network that can be rewired, though only in ways that keep every node's degrees. An undirected
// network is one whose ties are all mutual.

import ../counting/links { Edge, are_below, has_edge }
import ../definition/network { Network }
import ../definition/shuffles { has_same_ties }
import ../definition/sums { over_each }
import ../patterns { Tie, tie_with }
import ../proofs/numbered { numbered_network }
import ../proofs/orders { lists }
import ../proofs/renumbering { each_differs_among, is_choice, renamed }
import ./rows { TieRows }

pub type Wiring { pub readonly rows: TieRows, pub readonly original: ProofOnly<Network> }
  claim @rows.maps.size == @original.size()
  claim every node in 0..@original.size(), tie: Tie {
    @rows.count_ties(node, tie) == @original.count_ties(node, tie)
  }

pub spec fn Wiring.has_all(self, nodes: [u32]) -> Bool {
  every node in nodes { node < @original.size() }
}

pub fn Wiring.new(node_count: u32, arrows: [Edge]) -> Wiring {
  spec network = numbered_network(node_count, arrows)

  proved require are_below(arrows, node_count)
  claim never panics
  claim identical(result.original, network)

  var rows = TieRows(node_count)
  for at, (from, to) in arrows {
    invariant every a in 0..node_count, b in 0..node_count {
      rows.tie_at(a, b).has_arrow_out == (a != b and has_edge(arrows[..at], a, b))
    }

    if from != to {
      rows.set_tie(from, to, tie_with(true, rows.tie(from, to).has_arrow_in))
    }
  }

  proof same_arrows_give_same_counts(rows, network)
  Wiring { rows, original: proof_only(network) }
}

proof fn same_arrows_give_same_counts(rows: TieRows, network: Network) {
  spec n = network.size()

  require rows.maps.size == n
  require every a in 0..n, b in 0..n { rows.tie_at(a, b).has_arrow_out == network.has_arrow(a, b) }

  claim every node in 0..n, tie: Tie {
    rows.count_ties(node, tie) == network.count_ties(node, tie)
  } by {
    prove every other in 0..n { rows.tie_at(node, other) == network.tie(node, other) }
  }
}

pub fn Wiring.node_count(self) -> u32 { u32(@rows.maps.size) }

pub fn Wiring.nodes(self) -> List<u32> {
  claim @has_all(result) and result.size == @node_count()

  List.filled_by(@node_count(), node => u32(node))
}

pub fn Wiring.link_count(self) -> Int {
  claim never panics
  claim result >= 0

  var ends = i128(0)
  for node in 0..@node_count() { ends += @degree(u32(node)) }

  Int(ends / 2)
}

pub fn Wiring.tie(self, from: u32, to: u32) -> Tie {
  require from < @node_count()

  @rows.tie(from, to)
}

pub fn Wiring.row(self, node: u32) -> read Map<u32, Tie> {
  require node < @node_count()

  @rows.maps[node]
}

pub fn Wiring.degree(self, node: u32) -> Size {
  require node < @node_count()
  claim never panics
  claim result == @row(node).size and result < @node_count()

  spec with_itself = @row(node).keys() + [node]
  proof pigeonhole_in_range(with_itself, other => other, 0, @node_count())
  @row(node).size
}

// Returns how many other nodes have this tie with the node.
pub fn Wiring.count(self, node: u32, wanted: Tie) -> Int {
  require node < @node_count()
  claim never panics
  claim 0 <= result < @node_count()

  degree = @degree(node)
  if wanted is :apart { return @node_count() - 1 - degree }
  @row(node).count((_, tie) => tie == wanted)
}

pub fn Wiring.has_one_way_arrows(self) -> Bool {
  for node in 0..@node_count() {
    if @count(u32(node), :outgoing) > 0 { return true }
  }

  false
}

// Returns every arrow, in order.
pub fn Wiring.arrows(self) -> List<Edge> {
  spec n = @original.size()

  claim never panics
  claim are_below(result, n) and result.all_distinct(arrow => arrow)
  claim every (from, to) in result { from != to }
  claim has_same_ties(numbered_network(n, result), @original)

  var arrows = List<Edge>()
  for from in 0..@node_count() {
    invariant arrows.all_distinct(arrow => arrow)

    row = @row(u32(from))
    for at in 0..row.size {
      invariant every a: u32, b: u32 {
        arrows.has((a, b))
          == ((a < from or a == from and row.position(b) is some(i) and i < at)
            and @rows.tie_at(a, b).has_arrow_out)
      }

      if row.value_at(at).has_arrow_out { arrows.push((u32(from), row.key_at(at))) }
    }
  }

  arrows.sort()

  proof same_arrows_give_same_counts(@rows, numbered_network(n, arrows))
  arrows
}

// When partners `a` and `b` exchange ties, `a` gives its tie to `other`, and `b` gives its tie to
// the node that this returns. That's the same node, unless `other` is `b` itself. Then they
// exchange the two ends of the tie between them, which reverses it. So wherever nodes are listed
// for an exchange, `b` stands for the tie between the partners, and `a` is never listed.
pub fn opposite_of(a: u32, b: u32, other: u32) -> u32 {
  if other == b { a } else { other }
}

// Has `a` and `b` exchange their ties to `c`, and their ties to `d`, if each then gets back the tie
// that it gave. Returns whether they did. Only `c` may stand for the tie between them, as
// `opposite_of` explains. That swap reverses the cycle of `a`, `b` and `d`.
pub fn Wiring.swap(edit self, a: u32, b: u32, c: u32, d: u32) -> Bool {
  require a < @node_count(), b < @node_count(), c < @node_count(), d < @node_count()
  claim never panics
  claim identical(@original, old @original)

  if a == b or c == d or a == c or a == d or b == d { return false }
  opposite = opposite_of(a, b, c)
  (first, second) = (@tie(a, c), @tie(b, opposite))
  if first == second or @tie(a, d) != second or @tie(b, d) != first { return false }

  @rows.set_tie(a, c, second)
  @rows.set_tie(b, d, second)
  @rows.set_tie(b, opposite, first)
  @rows.set_tie(a, d, first)
  true
}

// Has `a` and `b` exchange their ties to each of `others`, if the tie that `a` gets for each is the
// one that it gives for the next, all the way round. Any one of `others` may stand for the tie
// between them.
pub fn Wiring.rotate(edit self, a: u32, b: u32, others: [u32]) {
  spec before = old @rows
  spec n = before.maps.size

  proved require a < @node_count() and b < @node_count() and @has_all(others)
  claim never panics
  claim identical(@original, old @original)

  if a == b or others.is_empty() or not is_rotation(@rows, a, b, others) { return }
  for at, other in others {
    // So far `a` has given up its first tie for the one that it gives next, and `b` the reverse.
    invariant @rows.maps.size == n and every node in 0..n, tie: Tie {
      gained = Int(tie == before.tie_at(a, others[if at < others.size { at } else { 0 }]))
        - Int(tie == before.tie_at(a, others[0]))
      @rows.count_ties(node, tie) - before.count_ties(node, tie)
        == if node == a { gained } else if node == b { -gained } else { 0 }
    }

    invariant every later in others[at..] {
      @rows.tie_at(a, later) == before.tie_at(a, later)
        and @rows.tie_at(b, opposite_of(a, b, later)) == before.tie_at(b, opposite_of(a, b, later))
    }

    opposite = opposite_of(a, b, other)
    (given, taken) = (@rows.tie(a, other), @rows.tie(b, opposite))
    @rows.set_tie(a, other, taken)
    @rows.set_tie(b, opposite, given)
  }
}

fn is_rotation(rows: TieRows, a: u32, b: u32, others: [u32]) -> Bool {
  proved require a < rows.maps.size and b < rows.maps.size
  claim never panics
  claim if result {
    every at, other in others {
      other != a
        and not others[..at].has(other)
        and rows.tie_at(b, opposite_of(a, b, other))
          == rows.tie_at(a, others.get(at + 1) else others[0])
    }
  }

  for at, other in others {
    next = others.get(at + 1) else others[0]
    if other == a or others[..at].has(other) { return false }
    if rows.tie(b, opposite_of(a, b, other)) != rows.tie(a, next) { return false }
  }

  true
}

// Gives the nodes in `group` the ties among themselves that their positions have in `part`, if that
// keeps their degrees.
pub fn Wiring.rearrange(edit self, group: [u32], part: Wiring) {
  spec before = old @rows
  spec n = before.maps.size

  proved require @has_all(group) and part.node_count() == group.size
  claim never panics
  claim identical(@original, old @original)

  if not fits(@rows, group, part.rows) { return }
  copy_ties(edit @rows, group, part.rows)
  prove every node in 0..n, tie: Tie {
    @rows.count_ties(node, tie) == before.count_ties(node, tie)
  } by {
    if group.find(u32(node)) is some(a) {
      each_differs_among(
        n,
        other => Int(@rows.tie_at(node, other) == tie),
        other => Int(before.tie_at(node, other) == tie),
        group,
        b => gain(before, group, part.rows, a, b, tie),
      )
    }
  }
}

// How the tie that `part` has between two positions would change the first one's count of a tie.
spec fn gain(rows: TieRows, group: [u32], part: TieRows, a: Int, b: Int, tie: Tie) -> Int {
  Int(part.tie_at(a, b) == tie) - Int(rows.tie_at(renamed(group, a), renamed(group, b)) == tie)
}

fn fits(rows: TieRows, group: [u32], part: TieRows) -> Bool {
  proved require part.maps.size == group.size and every node in group { node < rows.maps.size }
  claim never panics
  claim if result {
    is_choice(group, group.size, rows.maps.size) and every a in 0..group.size, tie: Tie {
      over_each(group.size, b => gain(rows, group, part, a, b, tie)) == 0
    }
  }

  for a in 0..group.size {
    var gained = [0; 4]
    for b in 0..group.size {
      invariant every done in 0..b { a == done or group[a] != group[done] }
      invariant every tie: Tie {
        gained[Int(tie)] == over_each(b, done => gain(rows, group, part, a, done, tie))
          and -b <= gained[Int(tie)] <= b
      }

      if a != b and group[a] == group[b] { return false }
      gained[Int(part.tie(u32(a), u32(b)))] += 1
      gained[Int(rows.tie(group[a], group[b]))] -= 1
    }

    if gained != [0; 4] { return false }
  }

  true
}

fn copy_ties(edit rows: TieRows, group: [u32], part: TieRows) {
  spec before = old rows
  spec n = before.maps.size

  proved require part.maps.size == group.size and is_choice(group, group.size, rows.maps.size)
  claim never panics
  claim rows.maps.size == n and has_ties_outside(rows, before, group)
  claim every a in 0..group.size, b in 0..group.size {
    rows.tie_at(group[a], group[b]) == part.tie_at(a, b)
  }

  for a in 0..group.size {
    invariant rows.maps.size == n and has_ties_outside(rows, before, group)

    for b in 0..a {
      invariant every i in 0..=a, j in 0..i {
        i == a and j >= b or rows.tie_at(group[i], group[j]) == part.tie_at(i, j)
      }

      rows.set_tie(group[a], group[b], part.tie(u32(a), u32(b)))
    }
  }
}

spec fn has_ties_outside(rows: TieRows, before: TieRows, group: [u32]) -> Bool {
  every a in 0..before.maps.size, b in 0..before.maps.size {
    lists(group, a) and lists(group, b) or rows.tie_at(a, b) == before.tie_at(a, b)
  }
}
