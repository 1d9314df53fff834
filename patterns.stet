// The 16 patterns that arrows can form among three nodes.

// How two nodes are joined, as seen from the first of them.
pub table Tie | has_arrow_out: Bool | has_arrow_in: Bool {
  apart       | false               | false
  outgoing    | true                | false
  incoming    | false               | true
  mutual      | true                | true
}

pub table tie_with(has_arrow_out: Bool, has_arrow_in: Bool) -> Tie {
  false | false => :apart
  true  | false => :outgoing
  false | true  => :incoming
  true  | true  => :mutual
}

// Returns the tie as the other node sees it.
pub fn Tie.reversed(self) -> Tie {
  claim result.has_arrow_out == @has_arrow_in and result.has_arrow_in == @has_arrow_out

  tie_with(@has_arrow_in, @has_arrow_out)
}

// `code` is the pattern's usual name, from Holland and Leinhardt. Its digits count the pairs that
// are mutual, one-way and apart.
pub table Triad   | code: Str | mutual_pairs: Int | one_way_pairs: Int {
  empty           | "003"     | 0                 | 0
  lone_arrow      | "012"     | 0                 | 1  // a -> b
  lone_mutual     | "102"     | 1                 | 0  // a <-> b
  fan_out         | "021D"    | 0                 | 2  // a <- b -> c
  fan_in          | "021U"    | 0                 | 2  // a -> b <- c
  chain           | "021C"    | 0                 | 2  // a -> b -> c
  mutual_in       | "111D"    | 1                 | 1  // a <-> b <- c
  mutual_out      | "111U"    | 1                 | 1  // a <-> b -> c
  feed_forward    | "030T"    | 0                 | 3  // a -> b -> c, and a -> c
  cycle           | "030C"    | 0                 | 3  // a -> b -> c -> a
  double_mutual   | "201"     | 2                 | 0  // a <-> b <-> c
  closed_fan_out  | "120D"    | 1                 | 2  // a <- b -> c, and a <-> c
  closed_fan_in   | "120U"    | 1                 | 2  // a -> b <- c, and a <-> c
  closed_chain    | "120C"    | 1                 | 2  // a -> b -> c, and a <-> c
  almost_complete | "210"     | 2                 | 1  // a <-> b <-> c, and a -> c
  complete        | "300"     | 3                 | 0
}

// Whether arrows join all three nodes, ignoring their directions.
pub fn Triad.is_connected(self) -> Bool { @mutual_pairs + @one_way_pairs >= 2 }

// Returns the pattern of the nodes a, b and c, given the ties from a to b, a to c and b to c.
pub fn triad_of(ab: Tie, ac: Tie, bc: Tie) -> Triad {
  claim never panics

  ties = [ab, ac, bc]
  mutual_pairs = ties.count(tie => tie is :mutual)
  one_way_pairs = ties.count(tie => tie is :outgoing | :incoming)

  // Each node's ties to the other two.
  corners = [(ab, ac), (ab.reversed(), bc), (ac.reversed(), bc.reversed())]
  has_source = corners.has((:outgoing, :outgoing))
  has_sink = corners.has((:incoming, :incoming))
  enters_mutual = corners.has((:mutual, :incoming)) or corners.has((:incoming, :mutual))

  match (mutual_pairs, one_way_pairs) {
    (0, 0) => :empty
    (0, 1) => :lone_arrow
    (0, 2) => if has_source { :fan_out } else if has_sink { :fan_in } else { :chain }
    (0, _) => if has_source { :feed_forward } else { :cycle }
    (1, 0) => :lone_mutual
    (1, 1) => if enters_mutual { :mutual_in } else { :mutual_out }
    (1, _) if has_source => :closed_fan_out
    (1, _) => if has_sink { :closed_fan_in } else { :closed_chain }
    (2, 0) => :double_mutual
    (2, _) => :almost_complete
    else => :complete
  }
}
