// A directed graph whose nodes and edges are numbered from 0. It may have self-loops and parallel
// edges.

pub data Arc { from: Size, to: Size }

// The edges are in order of their sources, so those that leave a node have consecutive numbers.
pub type Digraph {
  pub readonly node_count: Size,
  pub readonly edges: List<Arc>,
  // The first edge of each node, and then the number of edges.
  first_edges: List<Size>,
}

// The edges have to be sorted by their sources, and join nodes that are below node_count.
pub fn Digraph.new(node_count: Size, take edges: List<Arc>) -> Digraph {
  var first_edges = List<Size>(), edge: Size = 0
  for node in 0..node_count + 1 {
    while edge < edges.size and edges[edge].from < node { edge += 1 }
    first_edges.push(edge)
  }

  Digraph { node_count, edges, first_edges }
}

// The edges that leave a node are those in first_edge(node)..end_edge(node).
pub fn Digraph.first_edge(self, node: Size) -> Size { @first_edges[node] }

pub fn Digraph.end_edge(self, node: Size) -> Size { @first_edges[node + 1] }

// The graph with every edge turned around, and numbered anew.
pub fn Digraph.reversed(self) -> Digraph {
  var edges = @edges.map(arc => Arc { from: arc.to, to: arc.from })
  edges.sort_by_int(arc => arc.from)
  Digraph.new(@node_count, edges)
}
