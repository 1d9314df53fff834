// What a sorted list of links says about each node's neighbors.

import ../counting/links { Edge, Link, are_below, ends, link_between, makes_link }
import ../counting/ranked { ranked_network, reranked }
import ../definition/network { Network }
import ./neighbors { is_ascending, neighbors_in }
import ./orders { lists }
import ./renumbering { is_renumbering }

pub spec fn are_links(links: [Link], node_count: Int) -> Bool {
  (every j in 0..links.size, i in 0..j { links[i] < links[j] })
    and every link in links { ends(link).0 < ends(link).1 < node_count }
}

pub spec fn has_link(links: [Link], low: Int, high: Int) -> Bool {
  any link in links { ends(link).0 == low and ends(link).1 == high }
}

pub spec fn are_links_of(links: [Link], network: Network) -> Bool {
  are_links(links, network.size())
    and (every link in links { network.links(ends(link).0, ends(link).1) })
    and every high in 0..network.size(), low in 0..high {
      not network.links(low, high) or has_link(links, low, high)
    }
}

// The other end of each of the node's links among the first `count`. Unless `both_ways`, that's
// just those whose lower end it is.
pub spec fn far_ends(links: [Link], count: Int, node: Int, both_ways: Bool) -> [u32] {
  require count <= links.size
  decreases count

  if count <= 0 { return [] }
  (low, high) = ends(links[count - 1])
  before = far_ends(links, count - 1, node, both_ways)
  if low == node {
    before + [high]
  } else if both_ways and high == node {
    before + [low]
  } else {
    before
  }
}

pub proof fn far_ends_grow(links: [Link], count: Int, node: Int, both_ways: Bool) {
  require 0 <= count <= links.size
  decreases links.size - count

  claim far_ends(links, count, node, both_ways)
    .is_prefix_of(far_ends(links, links.size, node, both_ways))

  if count < links.size { far_ends_grow(links, count + 1, node, both_ways) }
}

proof fn far_ends_are_linked(
  links: [Link],
  count: Int,
  node: Int,
  both_ways: Bool,
  node_count: Int,
) {
  spec row = far_ends(links, count, node, both_ways)

  require are_links(links, node_count), 0 <= count <= links.size
  decreases count

  claim is_ascending(row)
  claim every other in row {
    any i in 0..count {
      ends(links[i]).0 == node and ends(links[i]).1 == other
        or both_ways and ends(links[i]).0 == other and ends(links[i]).1 == node
    }
  }

  claim every i in 0..count {
    (ends(links[i]).0 != node or lists(row, ends(links[i]).1))
      and (not both_ways or ends(links[i]).1 != node or lists(row, ends(links[i]).0))
  }

  if count > 0 {
    far_ends_are_linked(links, count - 1, node, both_ways, node_count)
  }
}

pub proof fn far_ends_are_few(
  links: [Link],
  count: Int,
  node: Int,
  both_ways: Bool,
  node_count: Int,
) {
  require are_links(links, node_count), 0 <= count <= links.size, node_count >= 0

  claim far_ends(links, count, node, both_ways).size <= node_count

  pigeonhole_in_range(far_ends(links, count, node, both_ways), other => other, 0, node_count)
}

pub proof fn far_ends_are_neighbors(links: [Link], network: Network, node: Int, both_ways: Bool) {
  spec found = far_ends(links, links.size, node, both_ways)
  spec wanted = neighbors_in(network, node, if both_ways { 0 } else { node }, network.size())

  require are_links_of(links, network)

  claim found == wanted

  far_ends_are_linked(links, links.size, node, both_ways, network.size())
  prove every other in found { network.links(node, other) and lists(wanted, other) }

  prove every other in wanted { lists(found, other) }
}

// How many of the first `count` links have a lower end that's below this node.
pub spec fn links_from_below(links: [Link], count: Int, node: Int) -> Int {
  require count <= links.size
  decreases count

  claim 0 <= result <= max(count, 0)

  if count <= 0 { return 0 }
  links_from_below(links, count - 1, node) + Int(ends(links[count - 1]).0 < node)
}

proof fn row_adds_its_links(links: [Link], count: Int, node: Int) {
  require count <= links.size
  decreases count

  claim links_from_below(links, count, node + 1)
    == links_from_below(links, count, node) + far_ends(links, count, node, false).size
  claim links_from_below(links, count, 0) == 0

  if count > 0 { row_adds_its_links(links, count - 1, node) }
}

pub proof fn starts_count_links(links: [Link], starts: [Int], node: Int) {
  require 0 <= node < starts.size, starts[0] == 0
  require every low in 0..node {
    starts[low + 1] == starts[low] + far_ends(links, links.size, low, false).size
  }

  decreases node

  claim starts[node] == links_from_below(links, links.size, node)

  row_adds_its_links(links, links.size, node - 1)
  if node > 0 { starts_count_links(links, starts, node - 1) }
}

pub proof fn rows_are_side_by_side(links: [Link], count: Int, node: Int, node_count: Int) {
  spec start = links_from_below(links, count, node)
  spec row = far_ends(links, count, node, false)

  require are_links(links, node_count), 0 <= count <= links.size
  decreases count

  claim start == count or ends(links[start]).0 >= node
  claim start + row.size == count
    or start + row.size < count and ends(links[start + row.size]).0 > node
  claim every i in 0..row.size { row[i] == ends(links[start + i]).1 }

  if count > 0 { rows_are_side_by_side(links, count - 1, node, node_count) }
}

pub proof fn reranked_links_are_those_of(
  edges: [Edge],
  ranks: [u32],
  before: [Link],
  after: [Link],
) {
  require ranks.size <= u32.max_value(),
    is_renumbering(ranks, ranks.size),
    are_below(edges, ranks.size)
  require are_links(before, ranks.size),
    every link: Link { before.has(link) == makes_link(edges, link) }
  require are_links(after, ranks.size)
  require every link in before { after.has(reranked(link, ranks)) }
  require every link in after {
    any original in before { link == reranked(original, ranks) }
  }

  claim are_links_of(after, ranked_network(edges, ranks))

  network = ranked_network(edges, ranks)
  prove every link in before { network.links(ranks[ends(link).0], ranks[ends(link).1]) }
  prove every edge in edges { edge.0 == edge.1 or before.has(link_between(edge.0, edge.1)) }
  prove every edge in edges {
    edge.0 == edge.1 or after.has(link_between(ranks[edge.0], ranks[edge.1]))
  }
}
