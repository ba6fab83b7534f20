import ./helpers { by_brute_force, size_of }
import ./samples { Sample, chain, diamonds, graph_of, ring }

fn all_cycles(graph: Digraph) -> List<List<Int>> {
  var search = Johnson.new(graph, graph.node_count), cycles = List<List<Int>>()
  while search.next() is some(cycle) { cycles.push(cycle.map(edge => Int(edge))) }
  cycles
}

test "it agrees with brute force on generated graphs" (sample: Sample) {
  expect all_cycles(sample.graph()) == by_brute_force(sample.graph())
}

test "it agrees with brute force on every graph of three nodes with up to two edges a pair" {
  for code in 0..3.pow(9) {
    var ends = List<(Int, Int)>()
    for pair in 0..9 {
      for _ in 0..code / 3.pow(pair) % 3 { ends.push((pair / 3, pair % 3)) }
    }

    graph = graph_of(3, ends)
    expect all_cycles(graph) == by_brute_force(graph)
  }
}

// These are large and sparse enough for long chains of nodes to be blocked and freed.
test "it agrees with brute force on random graphs of twelve nodes" (seed: u64) {
  graph = samples.random_graph(seed, 12, 28)
  expect all_cycles(graph) == by_brute_force(graph)
}

test "a node that was a dead end is tried again once the way is clear" {
  // 2 leads only to 1, so it's a dead end while 1 is on the path.
  graph = graph_of(3, [(0, 1), (0, 2), (1, 2), (1, 0), (2, 1)])
  expect all_cycles(graph) == [[0, 3], [1, 4, 3], [2, 4]]
}

// The counts are from the OEIS, sequence A006231.
test "complete graphs have the known numbers of cycles" {
  counts = List.filled_by(8, n => all_cycles(samples.complete(n)).size)
  expect counts == [0, 0, 1, 5, 20, 84, 409, 2365]
}

test "a finished search stays finished" {
  var search = Johnson.new(graph_of(1, [(0, 0)]), 1)
  expect search.next() == [0]
  expect search.next() is none and search.next() is none
}

test "it stops at the last of its starts" {
  var search = Johnson.new(graph_of(3, [(0, 2), (1, 1), (2, 0), (2, 2)]), 2)
  expect search.next() == [0, 2] and search.next() == [1] and search.next() is none
}

// The tests from here on are of the bound on work. Between two cycles, the search may finish one
// start, split its component, pass over starts that have no cycles, and begin another. Each of
// those looks at a node or an edge only a few times.
const steps_per_item = 8

// Asks for up to this many cycles, holds each call to the bound, and returns how many there were.
fn count_with_linear_delay(graph: Digraph, limit: Int) -> Int {
  var search = Johnson.new(graph, graph.node_count), count = 0
  while count < limit {
    before = search.steps_taken()
    cycle = search.next()
    expect search.steps_taken() - before <= steps_per_item * size_of(graph)
    expect search.walk.path.size < graph.node_count
    if cycle is none { break }
    count += 1
  }

  count
}

test "the delay is linear on random graphs, sparse or dense" (seed: u64) {
  _ = count_with_linear_delay(samples.random_graph(seed, 100, each(130, 200, 600)), 300)
}

test "the first of a vast number of cycles come at once" {
  expect count_with_linear_delay(samples.complete(60), 1000) == 1000
}

test "exponentially many dead ends inside a component cost linear time" {
  // The diamonds lead back only to 1, so every path through them fails while the start is 0.
  graph = graph_of(302, [(0, 1)] + diamonds(1, 100) + [(301, 1), (1, 0)])
  expect count_with_linear_delay(graph, 50) == 50
}

test "starts that are on no cycle cost linear time in all" {
  expect count_with_linear_delay(graph_of(1501, diamonds(0, 500) + [(1500, 1500)]), 9) == 1
}

test "so do starts whose only cycle has been listed" {
  expect count_with_linear_delay(graph_of(1000, ring(1000)), 9) == 1
}

test "dead ends aren't searched again at each step back along a long path" {
  // Each node of a ring has an edge into a tail, which leads back only to the ring's second node.
  exits = List.filled_by(499, i => (i + 1, 500))
  tail = List.filled_by(499, i => (500 + i, 501 + i)) + [(999, 1)]
  expect count_with_linear_delay(graph_of(1000, ring(500) + exits + tail), 5) == 5
}

test "many small components take linear time in all" {
  // Each pair of nodes is a cycle, and has an edge to the next pair.
  ends = chain(1000) + List.filled_by(500, i => (2 * i + 1, 2 * i))
  graph = graph_of(1000, ends)
  var search = Johnson.new(graph, graph.node_count), count = 0
  while search.next() is not none { count += 1 }
  expect count == 500 and search.steps_taken() <= 2 * steps_per_item * size_of(graph)
}
