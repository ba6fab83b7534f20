import ./brute_force
import ./samples { Sample, graph_of }

fn all_cycles(take graph: Digraph) -> List<List<Int>> {
  var search = Johnson.new(graph), cycles = List<List<Int>>()
  while search.next() is some(cycle) { cycles.push(cycle.map(edge => Int(edge))) }
  cycles
}

fn by_brute_force(graph: Digraph) -> List<List<Int>> {
  brute_force.cycles_of(graph.edges.map(arc => (Int(arc.from), Int(arc.to))))
}

test "it agrees with brute force on generated graphs" (sample: Sample) {
  expect all_cycles(sample.graph()) == by_brute_force(sample.graph())
}

test "it agrees with brute force on every graph of three nodes with up to two edges a pair" {
  for code in 0..3.pow(9) {
    var ends = List<(Int, Int)>()
    for pair in 0..9 {
      for _ in 0..code / 3.pow(pair) % 3 { ends.push((pair / 3, pair % 3)) }
    }

    graph = graph_of(3, ends)
    expect all_cycles(graph) == by_brute_force(graph)
  }
}

// These are large and sparse enough for long chains of nodes to be blocked and freed.
test "it agrees with brute force on random graphs of twelve nodes" (seed: u64) {
  graph = samples.random_graph(seed, 12, 28)
  expect all_cycles(graph) == by_brute_force(graph)
}

test "a node that was a dead end is tried again once the way is clear" {
  // 2 leads only to 1, so it's a dead end while 1 is on the path.
  graph = graph_of(3, [(0, 1), (0, 2), (1, 2), (1, 0), (2, 1)])
  expect all_cycles(graph) == [[0, 3], [1, 4, 3], [2, 4]]
}

// The counts are from the OEIS, sequence A006231.
test "complete graphs have the known numbers of cycles" {
  counts = List.filled_by(8, n => all_cycles(samples.complete(n)).size)
  expect counts == [0, 0, 1, 5, 20, 84, 409, 2365]
}

test "a finished search stays finished" {
  var search = Johnson.new(graph_of(1, [(0, 0)]))
  expect search.next() == [0]
  expect search.next() is none and search.next() is none
}
