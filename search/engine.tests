import ./helpers { by_brute_force }
import ./samples { Sample, graph_of }

// Takes up to this many cycles from each start, and skips the rest.
fn expect_as_brute_force(graph: Digraph, max_edges: Size, per_start: Size) {
  all = by_brute_force(graph)
  var search = Engine.new(graph, graph.node_count, max_edges)
  for start in 0..graph.node_count {
    group = all.filter(cycle => cycle.size <= max_edges and graph.edges[cycle[0]].from == start)
    for cycle in group.first_items(per_start) {
      expect search.next().map(found => found.map(edge => Int(edge))) == cycle
    }

    search.skip_start()
  }

  expect search.next() is none
}

test "skipping the rest of a start leaves the later ones as they were" (sample: Sample) {
  expect_as_brute_force(sample.graph(), each(3, Size.largest()), each(1, 2, 5))
}

// These are large and sparse enough for a skip to come while nodes are blocked.
test "that's so on random graphs of twelve nodes too" (seed: u64) {
  expect_as_brute_force(samples.random_graph(seed, 12, 28), each(6, Size.largest()), each(1, 5))
}

test "a node that was a dead end for a skipped start is open to the next" {
  // 2 is blocked, and 1 is on the path, when the first cycle is found.
  graph = graph_of(3, [(0, 1), (1, 2), (1, 0), (1, 0), (2, 1)])
  var search = Engine.new(graph, 3, each(2, Size.largest()))
  expect search.next() == [0, 2]
  search.skip_start()
  expect search.next() == [1, 4] and search.next() is none
}
