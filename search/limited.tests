import ./helpers { by_brute_force }
import ./samples { Sample, graph_of }

fn expect_as_brute_force(graph: Digraph) {
  all = by_brute_force(graph)
  for max_edges in 0..=graph.node_count {
    var search = Limited.new(graph, graph.node_count, max_edges), found = List<List<Int>>()
    while search.next() is some(cycle) { found.push(cycle.map(edge => Int(edge))) }
    expect found == all.filter(cycle => cycle.size <= max_edges)
    expect search.next() is none
  }
}

test "it agrees with brute force on generated graphs, for every limit" (sample: Sample) {
  expect_as_brute_force(sample.graph())
}

test "it agrees with brute force on every graph of four nodes with no self-loops" {
  pairs = samples.complete(4).edges
  for code in 0..1 << pairs.size {
    var ends = List<(Int, Int)>()
    for bit, arc in pairs {
      if (code >> bit) % 2 == 1 { ends.push((arc.from, arc.to)) }
    }

    expect_as_brute_force(graph_of(4, ends))
  }
}

// These are large and sparse enough for the path to cut off a node's shortest way back.
test "it agrees with brute force on random graphs of twelve nodes" (seed: u64) {
  expect_as_brute_force(samples.random_graph(seed, 12, 28))
}

test "turning careful changes no cycle, whenever it happens" (seed: u64) {
  graph = samples.random_graph(seed, 12, 28)
  all = by_brute_force(graph)
  max_edges = each(0, 1, 3, 7, 11)
  var search = Limited.new(graph, graph.node_count, max_edges), found = List<List<Int>>()
  max_haste = each(0, 1, 4)
  while search.next(max_haste: max_haste) is some(cycle) {
    found.push(cycle.map(edge => Int(edge)))
  }

  expect found == all.filter(cycle => cycle.size <= max_edges)
}

test "it stops at the last of its starts" {
  var search = Limited.new(graph_of(3, [(0, 2), (1, 1), (2, 0), (2, 2)]), 2, 2)
  expect search.next() == [0, 2] and search.next() == [1] and search.next() is none
}
