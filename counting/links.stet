// Reduces a caller's edges to links: the pairs of different nodes that at least one edge joins.

// An edge between two numbered nodes, as the caller gave it.
pub type Edge = (u32, u32)

pub spec fn has_edge(edges: [Edge], from: Int, to: Int) -> Bool {
  any edge in edges { edge.0 == from and edge.1 == to }
}

pub spec fn are_below(edges: [Edge], node_count: Int) -> Bool {
  every edge in edges { edge.0 < node_count and edge.1 < node_count }
}

// A link's lower node is in its top 32 bits, and its higher node is in the rest. Sorting links
// then orders them by both nodes, at the speed of sorting numbers.
pub type Link = u64

const shift: u64 = 1 << 32

pub fn link_between(a: u32, b: u32) -> Link {
  claim ends(result) == (min(a, b), max(a, b))

  u64(min(a, b)) * shift + u64(max(a, b))
}

// Returns a link's lower node, and then its higher one.
pub fn ends(link: Link) -> Edge { (u32(link / shift), u32(link % shift)) }

// Returns each link once, in order.
pub fn distinct_links(edges: [Edge]) -> List<Link> {
  claim every link: Link { result.has(link) == makes_link(edges, link) }
  claim every i in 1..result.size { result[i - 1] < result[i] }

  var links = List<Link>()
  for (a, b) in edges {
    if a != b { links.push(link_between(a, b)) }
  }

  links.sort()
  links.dedup()
  links
}

// Whether an edge joins the link's two nodes, in either direction, and they're different nodes.
pub spec fn makes_link(edges: [Edge], link: Link) -> Bool {
  (low, high) = ends(link)
  low < high and (edges.has((low, high)) or edges.has((high, low)))
}
