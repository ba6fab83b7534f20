// A directed graph whose nodes and edges are numbered from 0. It may have self-loops and parallel
// edges.

part proofs/digraph

pub data Arc { from: Size, to: Size }

// The edges are in order of their sources, so those that leave a node have consecutive numbers.
pub type Digraph {
  pub readonly node_count: Size,
  pub readonly edges: List<Arc>,
  // The first edge of each node, and then the number of edges.
  first_edges: List<Size>,
}
  claim every arc in @edges { arc.from < @node_count and arc.to < @node_count }
  claim every j in 0..@edges.size {
    every i in 0..j { @edges[i].from <= @edges[j].from }
  }
  claim @first_edges.size == @node_count + 1
  claim every first in @first_edges { first <= @edges.size }
  claim every node, first in @first_edges {
    every edge, arc in @edges { (edge < first) == (arc.from < node) }
  }

pub fn Digraph.new(node_count: Size, take edges: List<Arc>) -> Digraph {
  // These are plain requires because generic code calls this. Each user of the package would have
  // to meet a proved one again, for their own type of node.
  require every arc in edges { arc.from < node_count and arc.to < node_count }
  require every i in 1..edges.size { edges[i - 1].from <= edges[i].from }

  claim result.node_count == node_count and result.edges == edges

  var first_edges = List<Size>(), edge: Size = 0
  for node in 0..node_count + 1 {
    while edge < edges.size and edges[edge].from < node { edge += 1 }

    first_edges.push(edge)
  }

  Digraph { node_count, edges, first_edges }
}

// The edges that leave a node are those in first_edge(node)..end_edge(node).
pub fn Digraph.first_edge(self, node: Size) -> Size {
  proved require node < @node_count

  @first_edges[node]
}

pub fn Digraph.end_edge(self, node: Size) -> Size {
  proved require node < @node_count

  @first_edges[node + 1]
}

// A node's weight is 1 plus its number of edges. Claims use `weight`, which says the same.
pub fn Digraph.weight_of(self, node: Size) -> Size {
  proved require node < @node_count

  proof first_edges_ascend(self, node)
  1 + @end_edge(node) - @first_edge(node)
}

// The graph with every edge turned around, and numbered anew.
pub fn Digraph.reversed(self) -> Digraph {
  claim result.is_reverse_of(self)

  var edges = @edges.map(arc => Arc { from: arc.to, to: arc.from })
  edges.sort_by_int(arc => arc.from)
  Digraph.new(@node_count, edges)
}

// What's left of a graph without its nodes that have no edge, and which of its nodes had one.
pub data Packed { graph: Digraph, has_edge: List<Bool> }

// Drops the nodes that have no edge, and numbers the others in the same order.
pub fn Digraph.packed(take self) -> Packed {
  claim result.graph.is_packing_of(old self, result.has_edge)

  var has_edge = List.filled(@node_count, false)
  for at, arc in @edges {
    invariant has_edge.count_of(true) <= 2 * at
    invariant every done in @edges[..at] { has_edge[done.from] and has_edge[done.to] }

    has_edge[arc.from] = true
    has_edge[arc.to] = true
  }

  if not has_edge.has(false) { return Packed { graph: self, has_edge } }

  numbers = counts_before(has_edge)
  edges = @edges.map(arc => Arc { from: numbers[arc.from], to: numbers[arc.to] })
  Packed { graph: Digraph.new(numbers[@node_count], edges), has_edge }
}

// For each mark, and then for the end, how many of those before it are true.
fn counts_before(marks: [Bool]) -> List<Size> {
  claim result.size == marks.size + 1
  claim every at, count in result { count == marks[..at].count_of(true) }
  claim every j in 0..result.size {
    every i in 0..j {
      result[i] + (if marks[i] { 1 } else { 0 }) <= result[j]
    }
  }

  var counts: List<Size> = [0]
  for at, is_marked in marks {
    counts.push(counts[at] + if is_marked { 1 } else { 0 })
  }

  counts
}

// The claims of the search are written in terms of these definitions.

pub spec fn Digraph.source(self, edge: Int) -> Int {
  if 0 <= edge < @edges.size { @edges[edge].from } else { -1 }
}

pub spec fn Digraph.target(self, edge: Int) -> Int {
  if 0 <= edge < @edges.size { @edges[edge].to } else { -1 }
}

// The size that work and memory are linear in.
pub spec fn Digraph.size(self) -> Int { @node_count + @edges.size }

// A node's share of that size, which is itself and the edges that leave it.
pub spec fn Digraph.weight(self, node: Int) -> Int {
  claim result >= if 0 <= node < @node_count { 1 } else { 0 }

  proof first_edges_ascend(self, node)

  @weight_before(node + 1) - @weight_before(node)
}

pub spec fn Digraph.weight_before(self, node: Int) -> Int {
  claim 0 <= result <= @size()

  if node < 0 { 0 } else if node > @node_count { @size() } else { node + @first_edges[node] }
}

pub spec fn Digraph.weight_where(self, is_counted: fn(Int) -> Bool) -> Int {
  range_list(0, @node_count).sum(node => if is_counted(node) { @weight(node) } else { 0 })
}

pub spec fn Digraph.joins(self, from: Int, to: Int) -> Bool {
  any arc in @edges { arc.from == from and arc.to == to }
}

pub spec fn Digraph.is_reverse_of(self, graph: Digraph) -> Bool {
  @node_count == graph.node_count
    and @edges.size == graph.edges.size
    and (every arc in @edges { graph.joins(arc.to, arc.from) })
    and every arc in graph.edges { @joins(arc.to, arc.from) }
}

// Whether the same edges meet in both graphs, and their sources are in the same order.
pub spec fn Digraph.is_like(self, other: Digraph) -> Bool {
  @edges.size == other.edges.size and every a in 0..@edges.size {
    every b in 0..@edges.size {
      (@edges[a].from < @edges[b].from) == (other.edges[a].from < other.edges[b].from)
        and (@edges[a].from == @edges[b].from) == (other.edges[a].from == other.edges[b].from)
        and (@edges[a].to == @edges[b].from) == (other.edges[a].to == other.edges[b].from)
    }
  }
}

// Whether this is the other graph with only its marked nodes. So those that are left of the other's
// first few nodes are the first here.
pub spec fn Digraph.is_packing_of(self, other: Digraph, has_edge: [Bool]) -> Bool {
  @is_like(other)
    and has_edge.size == other.node_count
    and @node_count == has_edge.count_of(true)
    and @node_count <= min(other.node_count, 2 * @edges.size)
    and every end in 0..has_edge.size + 1 {
      every edge, arc in other.edges {
        (@source(edge) < has_edge[..end].count_of(true)) == (arc.from < end)
      }
    }
}

// Whether these edges make a simple cycle, wherever it begins.
pub spec fn Digraph.is_loop(self, cycle: [Size]) -> Bool {
  cycle.size > 0
    and (every edge in cycle { edge < @edges.size })
    and (every i in 1..cycle.size { @target(cycle[i - 1]) == @source(cycle[i]) })
    and @target(cycle[cycle.size - 1]) == @source(cycle[0])
    and every j in 0..cycle.size {
      every i in 0..j { @source(cycle[i]) != @source(cycle[j]) }
    }
}

// Whether these edges make a simple cycle that begins at its least node.
pub spec fn Digraph.is_cycle(self, cycle: [Size]) -> Bool {
  cycle.size > 0
    and (every edge in cycle { edge < @edges.size })
    and (every i in 1..cycle.size { @target(cycle[i - 1]) == @source(cycle[i]) })
    and @target(cycle[cycle.size - 1]) == @source(cycle[0])
    and (every i in 1..cycle.size { @source(cycle[0]) < @source(cycle[i]) })
    and every j in 0..cycle.size {
      every i in 0..j { @source(cycle[i]) != @source(cycle[j]) }
    }
}

// How many items its lists hold.
pub spec fn Digraph.item_count(self) -> Int {
  Digraph { node_count: _, edges, first_edges } = self
  edges.size + first_edges.size
}
