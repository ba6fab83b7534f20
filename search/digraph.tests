import ./samples { Sample, graph_of }

test "a node's range has the edges that leave it, and no others" (sample: Sample) {
  graph = sample.graph()
  for node in 0..graph.node_count {
    for edge, arc in graph.edges {
      expect (graph.first_edge(node) <= edge < graph.end_edge(node)) == (arc.from == node)
    }
  }
}

test "parallel edges and self-loops are kept" {
  graph = samples.graph_of(3, [(0, 2), (2, 2), (0, 2)])
  expect graph.edges == [Arc { from: 0, to: 2 }, Arc { from: 0, to: 2 }, Arc { from: 2, to: 2 }]
  expect graph.first_edges == [0, 2, 2, 3]
}

test "packing drops the nodes that have no edge" {
  Packed { graph, has_edge } = graph_of(6, [(1, 4), (3, 1), (3, 3)]).packed()
  expect graph.node_count == 3 and has_edge == [false, true, false, true, true, false]
  expect graph.edges.map(arc => (arc.from, arc.to)) == [(0, 2), (1, 0), (1, 1)]
}
