import ./digraph { Digraph }
import ./samples { graph_of }

fn Distances.measure_around(edit self, graph: Digraph, start: Size, path: [Int], range: Int) {
  is_on_path = List.filled_by(graph.node_count, node => path.has(node))
  @measure(Components.new(graph), start, is_on_path, range)
}

// A ring of five nodes, with a shortcut from 1 to 4.
fn ring_with_shortcut() -> Digraph {
  graph_of(5, [(0, 1), (1, 2), (2, 3), (3, 4), (4, 0), (1, 4)])
}

test "each node in range gets the length of its shortest way back" {
  var distances = Distances.new(5)
  distances.measure_around(ring_with_shortcut(), 0, [], 9)
  expect distances.by_node == [0, 2, 3, 2, 1]
  distances.measure_around(ring_with_shortcut(), 0, [], 2)
  expect distances.by_node == [0, 2, none, 2, 1]
  distances.measure_around(ring_with_shortcut(), 0, [], 0)
  expect distances.by_node == [0, none, none, none, none]
}

test "a way back avoids the path, and nodes that are less than the start" {
  var distances = Distances.new(5)
  distances.measure_around(ring_with_shortcut(), 0, [3], 9)
  expect distances.by_node == [0, 2, none, none, 1]
  distances.measure_around(ring_with_shortcut(), 2, [], 9)
  expect distances.by_node == [none, none, 0, none, none]
}

test "nodes that the start can't reach aren't measured" {
  var distances = Distances.new(3)
  distances.measure_around(graph_of(3, [(0, 1), (1, 0), (2, 0)]), 0, [], 9)
  expect distances.by_node == [0, 1, none]
}

test "once it has run out of nodes, the others are beyond any range" {
  var distances = Distances.new(5)
  distances.measure_around(ring_with_shortcut(), 0, [3], 9)
  expect distances.is_beyond(2, 100)
  distances.measure_around(ring_with_shortcut(), 0, [3], 2)
  expect distances.is_beyond(2, 2) and not distances.is_beyond(2, 100)
}

test "a short range takes a few steps in a large graph" {
  ring = graph_of(1000, samples.ring(1000))
  var distances = Distances.new(1000)
  for _ in 0..10 { distances.measure_around(ring, 0, [], 3) }
  expect distances.steps <= 10 * 11
}

test "it settles for a shorter range, and doesn't look at a hub that it can't afford" {
  // 2 has a thousand edges into it, from 3.
  graph = graph_of(4, [(0, 3), (1, 0), (2, 1)] + List.filled(1000, (3, 2)))
  var distances = Distances.new(4)
  distances.measure(Components.new(graph), 0, [false; 4], 9, max_steps: 100)
  expect distances.by_node == [0, 1, 2, none] and distances.steps == 5
  expect distances.is_beyond(3, 2) and not distances.is_beyond(3, 3)
}
