import graph as library
import ./samples { Sample, graph_of }

// Removes each node in turn, and compares what's left with the graph library's answer.
fn expect_exact_components(graph: Digraph) {
  var components = Components.new(graph)
  for first in 0..graph.node_count {
    left = graph.edges.filter(arc => arc.from >= first and arc.to >= first)
    ends = left.map(arc => (Int(arc.from), Int(arc.to)))
    rest = library.Graph.from_edges(graph.node_count, ends) else panic("the edges join its nodes")
    labels = rest.strongly_connected_components().labels
    for a in 0..graph.node_count {
      for b in 0..graph.node_count {
        expect components.are_together(a, b) == (labels[a] == labels[b])
      }
    }

    components.remove(graph, first)
  }
}

test "the components of generated graphs are exact after each removal" (sample: Sample) {
  expect_exact_components(sample.graph())
}

test "so are those of larger random graphs" (seed: u64) {
  expect_exact_components(samples.random_graph(seed, 30, each(40, 70)))
}

test "a cycle can visit only the greater nodes of its start's component" {
  components = Components.new(graph_of(4, [(0, 1), (1, 2), (2, 0), (2, 3)]))
  expect List.filled_by(4, node => components.can_visit(1, node)) == [false, false, true, false]
}

test "the edges in reach of a start are those near it in its own component" {
  // A ring of four nodes, with a fifth that only leads into it, and a separate pair.
  graph = graph_of(7, [(0, 1), (1, 2), (2, 3), (3, 0), (4, 0), (4, 4), (5, 6), (6, 5)])
  components = Components.new(graph)
  var steps = 0
  expect components.edges_in_reach(0, Size.largest(), edit steps) == 5 and steps == 9
  expect components.edges_in_reach(0, 2, edit steps) == 3
  expect components.edges_in_reach(2, Size.largest(), edit steps) == 1
}
