// What a limit costs. The tests of each wait come first, then those of whole runs, and then those
// of the first cycle.
import random
import ./digraph { Digraph }
import ./engine { Engine }
import ./helpers { size_of }
import ./limited { Limited }
import ./samples { both_ways, chain, diamonds, graph_of, ring }

// Asks for up to this many cycles, holds each call to the bound, and returns how many there were.
fn count_with_bounded_delay(graph: Digraph, max_edges: Size, limit: Int) -> Int {
  var search = Limited.new(graph, graph.node_count, max_edges), count = 0
  while count < limit {
    (steps, start) = (search.steps_taken(), search.walk.start)
    cycle = search.next()
    passes = 2 * max_edges + search.walk.start - start
    expect search.steps_taken() - steps <= 2 * passes * size_of(graph)
    if cycle is none { break }
    count += 1
  }

  count
}

test "the delay is bounded on random graphs, sparse or dense" (seed: u64) {
  _ = count_with_bounded_delay(samples.random_graph(seed, 100, each(200, 600)), each(3, 30), 100)
}

test "exponentially many cycles that are one edge too long are never walked" {
  graph = graph_of(301, diamonds(0, 100) + [(300, 0)])
  expect count_in_linear_time(graph, 200, 20) == 0
  expect count_with_bounded_delay(graph, 201, 50) == 50
}

test "nor are dead ends whose short way back is cut off by the path" {
  // The diamonds lead back only to 1, so they seem near until 1 is on the path.
  graph = graph_of(302, [(0, 1)] + diamonds(1, 100) + [(301, 1), (1, 0)])
  expect count_with_bounded_delay(graph, 250, 50) == 50
}

test "nor are those that the path leaves with only a long way back" {
  detour = List.filled_by(100, i => (301 + i, 302 + i)) + [(401, 0)]
  graph = graph_of(402, [(0, 1)] + diamonds(1, 100) + [(301, 1), (1, 0)] + detour)
  expect count_with_bounded_delay(graph, 250, 50) == 50
}

// The proved bound is on each wait, and would allow any of the searches from here on to be
// quadratic.

// Runs a search to its end, which has to take only so many steps for each node and edge.
fn count_in_linear_time(graph: Digraph, max_edges: Size, steps_per_item: Int) -> Int {
  var search = Limited.new(graph, graph.node_count, max_edges), count = 0
  while search.next() is not none { count += 1 }
  expect search.steps_taken() <= steps_per_item * size_of(graph)
  count
}

test "a small limit takes linear time in all where nodes have few edges" {
  reversed = chain(1000).map(((from, to)) => (to, from))
  expect count_in_linear_time(graph_of(1000, chain(1000) + reversed), 5, 12) == 999
}

test "so does a larger one, where the path's first edge cuts off the way back" {
  expect count_in_linear_time(graph_of(1000, both_ways(chain(1000))), 500, 50) == 999
}

test "one long cycle is measured once" {
  expect count_in_linear_time(graph_of(1001, ring(1000)), 1000, 8) == 1
}

test "a hub is measured once for all of its spokes" {
  spokes = List.filled_by(1000, i => (0, i + 1)) + List.filled_by(1000, i => (i + 1, 0))
  expect count_in_linear_time(graph_of(1001, spokes), 3, 8) == 1000
}

test "starts that are on no cycle aren't measured" {
  // Each node has an edge to the one before it, and to the last, which has none.
  ends = List.filled_by(998, i => (i + 1, i)) + List.filled_by(999, node => (node, 999))
  expect count_in_linear_time(graph_of(1000, ends), 500, 1) == 0
}

// test/large.stet runs this with 100,000 spokes.
test "a hub isn't measured again for each spoke that has a node beyond it" {
  spokes = List.filled_by(500, i => (0, i + 1)) + List.filled_by(500, i => (i + 1, i + 501))
  expect count_in_linear_time(graph_of(1001, both_ways(spokes)), each(4, 10), 12) == 1000
}

// test/large.stet runs this with 100,000 loops.
test "a hub that's on no short cycle isn't looked at from each of its loops" {
  (a, b, c) = each((0, 1, 2), (0, 2, 1), (1, 0, 2), (1, 2, 0), (2, 0, 1), (2, 1, 0))
  hub = 1500
  ends = List.filled_by(500, i => 3 * i).flat_map(first => {
    [(first + a, hub), (hub, first + b), (first + b, first + c), (first + c, first + a)]
  })

  expect count_in_linear_time(graph_of(1501, ends), 3, 12) == 0
}

// Runs a search to its end, in a few steps for each node and edge, and each edge that it gives.
fn expect_work_to_match_answers(graph: Digraph, max_edges: Size) {
  var search = Engine.new(graph, graph.node_count, max_edges), given = 0
  while search.next() is some(cycle) { given += cycle.size }
  expect search.steps_taken() <= 20 * (size_of(graph) + given)
}

// The first 500 of the other nodes trade with the hub, and each of the rest with an earlier node. A
// few more pairs trade too.
test "a small limit on any market with one main currency costs about as much as its answers" (
  seed: u64,
) {
  var rng = random.new(seed)
  tree = List.filled_by(1000, i => (if i < 500 { 0 } else { 1 + rng.below(i) }, i + 1))
  others = List.filled_by(rng.below(200), _ => (1 + rng.below(1000), 1 + rng.below(1000)))
  var ends = both_ways(tree + others)
  rng.shuffle(edit ends)
  expect_work_to_match_answers(graph_of(1001, ends), 3 + rng.below(8))
}

// Each step of a loop has one or two edges, and the nodes are in any order, with the hub last.
test "so does a limit that's too small for any loops that share only a hub" (seed: u64) {
  var rng = random.new(seed)
  (max_edges, hub) = (1 + rng.below(20), 6000)
  var unused = List.filled_by(hub, node => node), ends = List<(Int, Int)>()
  rng.shuffle(edit unused)
  while unused.size > max_edges + 2 {
    stops = [hub] + unused.split_off(unused.size - max_edges - rng.below(3)) + [hub]
    for i in 1..stops.size { ends.grow_by(1 + rng.below(2), (stops[i - 1], stops[i])) }
  }

  expect_work_to_match_answers(graph_of(hub + 1, ends), max_edges)
}

// Takes the first cycle, in only so many steps for each node and edge.
fn first_in_linear_time(graph: Digraph, max_edges: Size, steps_per_item: Int) -> List<Size>? {
  var search = Limited.new(graph, graph.node_count, max_edges)
  cycle = search.next()
  expect search.steps_taken() <= steps_per_item * size_of(graph)
  cycle
}

// test/large.stet runs this with 100,000 nodes.
test "a generous limit doesn't take a measurement for each edge of a long cycle" {
  ends = List.filled_by(2000, i => i).flat_map(i => {
    [(i, (2 * i + 1) % 2000), (i, (3 * i + 2) % 2000), (i, (7 * i + 3) % 2000)]
  })

  expect first_in_linear_time(graph_of(2000, ends), each(1000, 1800), 12) is not none
}

test "nor one for each dead end along the way" {
  // Each node of a ring first leads into a tangle of its own, whose only way out is back to it.
  tangles = List.filled_by(99, i => (i + 1, 100 + 10 * i)).flat_map(((node, first)) => {
    both_ways([(node, first)])
      + samples.complete(10).edges.map(arc => (first + arc.from, first + arc.to))
  })

  graph = graph_of(1090, tangles + ring(100))
  expect first_in_linear_time(graph, 1000, 12)?.size == 100
}

// The first cycle takes a few passes, and is the same as with no limit if that one is short enough.
fn expect_prompt_first_cycle(graph: Digraph, max_edges: Size) {
  var search = Engine.new(graph, 1, max_edges), unlimited = Engine.new(graph, 1, Size.largest())
  (cycle, first) = (search.next(), unlimited.next())
  expect search.steps_taken() <= 60 * size_of(graph)
  if first is some(found) and found.size <= max_edges { expect cycle == first }
}

test "a generous limit on any sparse graph delays the first cycle by a few passes" (seed: u64) {
  var rng = random.new(seed)
  graph = samples.random_graph(seed, 4000, 10_000 + rng.below(10_000))
  expect_prompt_first_cycle(graph, 500 + rng.below(3500))
}

// The path cuts off the way back at its 673rd edge, and the walk goes on to the limit.
test "that's so where the path goes wrong far from either end" {
  expect_prompt_first_cycle(samples.random_graph(13580451083611447643, 4000, 16_220), 1648)
}

// The path keeps walling off parts of a grid, and each has exponentially many ways through it.
test "and on a grid whose edges come in any order" (seed: u64) {
  var rng = random.new(seed)
  side = 40
  right = List.filled_by(side * side, i => (i, i - i % side + (i + 1) % side))
  var ends = both_ways(right + List.filled_by(side * side, i => (i, (i + side) % (side * side))))
  rng.shuffle(edit ends)
  expect_prompt_first_cycle(graph_of(side * side, ends), 1300 + rng.below(300))
}
