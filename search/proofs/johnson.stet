// What the search keeps true as it goes, and the lemmas that its proofs use.

part of johnson

// These edges lead on from the start, through greater nodes, and visit none twice.
spec fn is_path(graph: Digraph, start: Int, path: [Size]) -> Bool {
  (every edge in path { edge < graph.edges.size and graph.target(edge) > start })
    and (path.size == 0 or graph.source(path[0]) == start)
    and (every i in 1..path.size { graph.target(path[i - 1]) == graph.source(path[i]) })
    and every j in 0..path.size {
      every i in 0..j { graph.target(path[i]) != graph.target(path[j]) }
    }
}

spec fn marks_path(graph: Digraph, path: [Size], marks: [Bool]) -> Bool {
  marks.size == graph.node_count and every node, is_marked in marks {
    is_marked == any edge in path { graph.target(edge) == node }
  }
}

spec fn tip_of(graph: Digraph, start: Int, path: [Size]) -> Int {
  if path.size == 0 { start } else { graph.target(path[path.size - 1]) }
}

// This is one of the node's edges, or comes just after them.
spec fn is_next_edge(graph: Digraph, node: Int, next_edge: Int) -> Bool {
  0 <= next_edge <= graph.edges.size and every edge, arc in graph.edges {
    if edge < next_edge { arc.from <= node } else { arc.from >= node }
  }
}

spec fn Johnson.has_edge_left(self) -> Bool {
  @graph.source(@next_edge) == tip_of(@graph, @start, @path)
}

// Each cycle that begins at the start or later is inside one component.
spec fn keeps_cycles(graph: Digraph, components: Components, start: Int) -> Bool {
  every cycle: List<Size> {
    if graph.is_cycle(cycle) and graph.source(cycle[0]) >= start {
      components.keeps_whole(graph, cycle)
    }
  }
}
