import ./brute_force
import ./samples { Sample, both_ways, diamonds, graph_of }

fn expect_as_brute_force(graph: Digraph) {
  all = brute_force.cycles_of(graph.edges.map(arc => (Int(arc.from), Int(arc.to))))
  for max_edges in 0..=graph.node_count {
    var search = Limited.new(graph, graph.node_count, max_edges), found = List<List<Int>>()
    while search.next() is some(cycle) { found.push(cycle.map(edge => Int(edge))) }
    expect found == all.filter(cycle => cycle.size <= max_edges)
    expect search.next() is none
  }
}

test "it agrees with brute force on generated graphs, for every limit" (sample: Sample) {
  expect_as_brute_force(sample.graph())
}

test "it agrees with brute force on every graph of four nodes with no self-loops" {
  pairs = samples.complete(4).edges
  for code in 0..1 << pairs.size {
    var ends = List<(Int, Int)>()
    for bit, arc in pairs {
      if (code >> bit) % 2 == 1 { ends.push((arc.from, arc.to)) }
    }

    expect_as_brute_force(graph_of(4, ends))
  }
}

// These are large and sparse enough for the path to cut off a node's shortest way back.
test "it agrees with brute force on random graphs of twelve nodes" (seed: u64) {
  expect_as_brute_force(samples.random_graph(seed, 12, 28))
}

// A real search seldom uses up its haste.
test "turning careful changes no cycle, whenever it happens" (seed: u64) {
  graph = samples.random_graph(seed, 12, 28)
  all = brute_force.cycles_of(graph.edges.map(arc => (Int(arc.from), Int(arc.to))))
  max_edges = each(0, 1, 3, 7, 11)
  var search = Limited.new(graph, graph.node_count, max_edges), found = List<List<Int>>()
  search.haste = each(0, 1, 4)
  while search.next() is some(cycle) { found.push(cycle.map(edge => Int(edge))) }
  expect found == all.filter(cycle => cycle.size <= max_edges)
}

test "it stops at the last of its starts" {
  var search = Limited.new(graph_of(3, [(0, 2), (1, 1), (2, 0), (2, 2)]), 2, 2)
  expect search.next() == [0, 2] and search.next() == [1] and search.next() is none
}

// The tests from here on are of the bound on work.

fn Limited.total_steps(self) -> Int { @steps + @distances.steps }

fn size_of(graph: Digraph) -> Int { graph.node_count + graph.edges.size }

// Asks for up to this many cycles, holds each call to the bound, and returns how many there were.
fn count_with_bounded_delay(graph: Digraph, max_edges: Size, limit: Int) -> Int {
  var search = Limited.new(graph, graph.node_count, max_edges), count = 0
  while count < limit {
    (steps, start) = (search.total_steps(), search.walk.start)
    cycle = search.next()
    passes = 2 * max_edges + search.walk.start - start
    expect search.total_steps() - steps <= 2 * passes * size_of(graph)
    if cycle is none { break }
    count += 1
  }

  count
}

// Runs a search to its end, which has to take only so many steps for each node and edge.
fn count_in_linear_time(graph: Digraph, max_edges: Size, steps_per_item: Int) -> Int {
  var search = Limited.new(graph, graph.node_count, max_edges), count = 0
  while search.next() is not none { count += 1 }
  expect search.total_steps() <= steps_per_item * size_of(graph)
  count
}

test "the delay is bounded on random graphs, sparse or dense" (seed: u64) {
  _ = count_with_bounded_delay(samples.random_graph(seed, 100, each(200, 600)), each(3, 30), 100)
}

test "exponentially many cycles that are one edge too long are never walked" {
  graph = graph_of(301, diamonds(0, 100) + [(300, 0)])
  expect count_in_linear_time(graph, 200, 20) == 0
  expect count_with_bounded_delay(graph, 201, 50) == 50
}

test "nor are dead ends whose short way back is cut off by the path" {
  // The diamonds lead back only to 1, so they seem near until 1 is on the path.
  graph = graph_of(302, [(0, 1)] + diamonds(1, 100) + [(301, 1), (1, 0)])
  expect count_with_bounded_delay(graph, 250, 50) == 50
}

test "nor are those that the path leaves with only a long way back" {
  detour = List.filled_by(100, i => (301 + i, 302 + i)) + [(401, 0)]
  graph = graph_of(402, [(0, 1)] + diamonds(1, 100) + [(301, 1), (1, 0)] + detour)
  expect count_with_bounded_delay(graph, 250, 50) == 50
}

test "a small limit takes linear time in all where nodes have few edges" {
  forward = List.filled_by(999, node => (node, node + 1))
  chain = graph_of(1000, forward + forward.map(((from, to)) => (to, from)))
  expect count_in_linear_time(chain, 5, 12) == 999
}

test "so does a larger one, where the path's first edge cuts off the way back" {
  chain = graph_of(1000, both_ways(List.filled_by(999, node => (node, node + 1))))
  expect count_in_linear_time(chain, 500, 50) == 999
}

test "one long cycle is measured once" {
  ring = List.filled_by(1000, node => (node, (node + 1) % 1000))
  expect count_in_linear_time(graph_of(1001, ring), 1000, 8) == 1
}

test "a hub is measured once for all of its spokes" {
  spokes = List.filled_by(1000, i => (0, i + 1)) + List.filled_by(1000, i => (i + 1, 0))
  expect count_in_linear_time(graph_of(1001, spokes), 3, 8) == 1000
}

test "starts that are on no cycle aren't measured" {
  // Each node has an edge to the one before it, and to the last, which has none.
  ends = List.filled_by(998, i => (i + 1, i)) + List.filled_by(999, node => (node, 999))
  expect count_in_linear_time(graph_of(1000, ends), 500, 1) == 0
}

// Takes the first cycle, in only so many steps for each node and edge.
fn first_in_linear_time(graph: Digraph, max_edges: Size, steps_per_item: Int) -> List<Size>? {
  var search = Limited.new(graph, graph.node_count, max_edges)
  cycle = search.next()
  expect search.total_steps() <= steps_per_item * size_of(graph)
  cycle
}

// test/large.stet runs these with 100,000 nodes.

test "a hub isn't measured again for each spoke that has a node beyond it" {
  spokes = List.filled_by(500, i => (0, i + 1)) + List.filled_by(500, i => (i + 1, i + 501))
  expect count_in_linear_time(graph_of(1001, both_ways(spokes)), each(4, 10), 12) == 1000
}

test "a generous limit doesn't take a measurement for each edge of a long cycle" {
  ends = List.filled_by(2000, i => i).flat_map(i => {
    [(i, (2 * i + 1) % 2000), (i, (3 * i + 2) % 2000), (i, (7 * i + 3) % 2000)]
  })

  expect first_in_linear_time(graph_of(2000, ends), each(1000, 1800), 12) is not none
}

test "nor one for each dead end along the way" {
  // Each node of a ring first leads into a tangle of its own, whose only way out is back to it.
  tangles = List.filled_by(99, i => (i + 1, 100 + 10 * i)).flat_map(((node, first)) => {
    both_ways([(node, first)])
      + samples.complete(10).edges.map(arc => (first + arc.from, first + arc.to))
  })

  graph = graph_of(1090, tangles + List.filled_by(100, node => (node, (node + 1) % 100)))
  expect first_in_linear_time(graph, 1000, 12)?.size == 100
}

test "a hub that's on no short cycle isn't looked at from each of its loops" {
  (a, b, c) = each((0, 1, 2), (0, 2, 1), (1, 0, 2), (1, 2, 0), (2, 0, 1), (2, 1, 0))
  hub = 1500
  ends = List.filled_by(500, i => 3 * i).flat_map(first => {
    [(first + a, hub), (hub, first + b), (first + b, first + c), (first + c, first + a)]
  })

  expect count_in_linear_time(graph_of(1501, ends), 3, 12) == 0
}
