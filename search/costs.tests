// What a limit costs in all, on drawn graphs of the kinds that have to be quick. The proved bound
// is on each wait, and would allow any of these to be quadratic.
import random
import ./digraph { Digraph }
import ./engine { Engine }
import ./samples { both_ways, graph_of }

fn size_of(graph: Digraph) -> Int { graph.node_count + graph.edges.size }

// Runs a search to its end, in a few steps for each node and edge, and each edge that it gives.
fn expect_work_to_match_answers(graph: Digraph, max_edges: Size) {
  var search = Engine.new(graph, graph.node_count, max_edges), given = 0
  while search.next() is some(cycle) { given += cycle.size }
  expect search.steps_taken() <= 20 * (size_of(graph) + given)
}

// The first 500 of the other nodes trade with the hub, and each of the rest with an earlier node. A
// few more pairs trade too.
test "a small limit on any market with one main currency costs about as much as its answers" (
  seed: u64,
) {
  var rng = random.new(seed)
  tree = List.filled_by(1000, i => (if i < 500 { 0 } else { 1 + rng.below(i) }, i + 1))
  others = List.filled_by(rng.below(200), _ => (1 + rng.below(1000), 1 + rng.below(1000)))
  var ends = both_ways(tree + others)
  rng.shuffle(edit ends)
  expect_work_to_match_answers(graph_of(1001, ends), 3 + rng.below(8))
}

// Each step of a loop has one or two edges, and the nodes are in any order, with the hub last.
test "so does a limit that's too small for any loops that share only a hub" (seed: u64) {
  var rng = random.new(seed)
  (max_edges, hub) = (1 + rng.below(20), 6000)
  var unused = List.filled_by(hub, node => node), ends = List<(Int, Int)>()
  rng.shuffle(edit unused)
  while unused.size > max_edges + 2 {
    stops = [hub] + unused.split_off(unused.size - max_edges - rng.below(3)) + [hub]
    for i in 1..stops.size { ends.grow_by(1 + rng.below(2), (stops[i - 1], stops[i])) }
  }

  expect_work_to_match_answers(graph_of(hub + 1, ends), max_edges)
}

// The first cycle takes a few passes, and is the same as with no limit if that one is short enough.
fn expect_prompt_first_cycle(graph: Digraph, max_edges: Size) {
  var search = Engine.new(graph, 1, max_edges), unlimited = Engine.new(graph, 1, Size.largest())
  (cycle, first) = (search.next(), unlimited.next())
  expect search.steps_taken() <= 60 * size_of(graph)
  if first is some(found) and found.size <= max_edges { expect cycle == first }
}

test "a generous limit on any sparse graph delays the first cycle by a few passes" (seed: u64) {
  var rng = random.new(seed)
  graph = samples.random_graph(seed, 4000, 10_000 + rng.below(10_000))
  expect_prompt_first_cycle(graph, 500 + rng.below(3500))
}

// The path cuts off the way back at its 673rd edge, and the walk goes on to the limit.
test "that's so where the path goes wrong far from either end" {
  expect_prompt_first_cycle(samples.random_graph(13580451083611447643, 4000, 16_220), 1648)
}

// The path keeps walling off parts of a grid, and each has exponentially many ways through it.
test "and on a grid whose edges come in any order" (seed: u64) {
  var rng = random.new(seed)
  side = 40
  right = List.filled_by(side * side, i => (i, i - i % side + (i + 1) % side))
  var ends = both_ways(right + List.filled_by(side * side, i => (i, (i + side) % (side * side))))
  rng.shuffle(edit ends)
  expect_prompt_first_cycle(graph_of(side * side, ends), 1300 + rng.below(300))
}
