// Laws about the package that take more than one call to state. Nothing imports this file.

import ./counting/links { Edge, Link, distinct_links, makes_link }
import ./patterns { Tie, Triad, triad_of }

// Whether each of these edges is a self-loop, or is among the others in one direction or the other.
pub spec fn adds_nothing(edges: [Edge], others: [Edge]) -> Bool {
  every edge in edges {
    edge.0 == edge.1 or others.has(edge) or others.has((edge.1, edge.0))
  }
}

// The order of the edges, their directions, their repeats and self-loops make no difference.
pub proof fn only_the_pairs_matter(first: [Edge], second: [Edge]) {
  require adds_nothing(first, second), adds_nothing(second, first)

  claim distinct_links(first) == distinct_links(second)

  prove every link: Link { makes_link(first, link) == makes_link(second, link) }

  same_members_sorted(distinct_links(first), distinct_links(second), (a, b) => a < b)
}

// Swapping a with b, and b with c, leads to every other order of the three nodes.
pub proof fn renaming_keeps_the_pattern(ab: Tie, ac: Tie, bc: Tie) {
  claim triad_of(ab.reversed(), bc, ac) == triad_of(ab, ac, bc)
  claim triad_of(ac, ab, bc.reversed()) == triad_of(ab, ac, bc)
}

// The ties from a to b, a to c and b to c in one drawing of each pattern.
table drawing(triad: Triad) -> (Tie, Tie, Tie) {
  :empty           => (:apart, :apart, :apart)
  :lone_arrow      => (:outgoing, :apart, :apart)
  :lone_mutual     => (:mutual, :apart, :apart)
  :fan_out         => (:incoming, :apart, :outgoing)
  :fan_in          => (:outgoing, :apart, :incoming)
  :chain           => (:outgoing, :apart, :outgoing)
  :mutual_in       => (:mutual, :apart, :incoming)
  :mutual_out      => (:mutual, :apart, :outgoing)
  :feed_forward    => (:outgoing, :outgoing, :outgoing)
  :cycle           => (:outgoing, :incoming, :outgoing)
  :double_mutual   => (:mutual, :apart, :mutual)
  :closed_fan_out  => (:incoming, :mutual, :outgoing)
  :closed_fan_in   => (:outgoing, :mutual, :incoming)
  :closed_chain    => (:outgoing, :mutual, :outgoing)
  :almost_complete => (:mutual, :outgoing, :mutual)
  :complete        => (:mutual, :mutual, :mutual)
}

// Three nodes get a pattern exactly when, in some order, they match its drawing.
pub proof fn the_pattern_is_the_one_drawn(ab: Tie, ac: Tie, bc: Tie, triad: Triad) {
  spec ba = ab.reversed()
  spec ca = ac.reversed()
  spec cb = bc.reversed()
  spec drawn = drawing(triad)

  claim (triad_of(ab, ac, bc) == triad)
    == (drawn == (ab, ac, bc)
      or drawn == (ac, ab, cb)
      or drawn == (ba, bc, ac)
      or drawn == (bc, ba, ca)
      or drawn == (ca, cb, ab)
      or drawn == (cb, ca, ba))
}
