import ./samples { graph_of }

fn Blocks.nodes(self) -> List<Int> {
  List.filled_by(@blocked_in.size, node => node).filter(node => @has(node))
}

test "freeing spreads backward along edges, through blocked nodes only" {
  graph = graph_of(6, [(0, 1), (1, 2), (2, 3), (3, 4), (4, 5)])
  var blocks = Blocks.new(graph)
  for node in [0, 2, 3, 5] { blocks.block(graph, node) }
  blocks.free_behind(graph, 4)
  expect blocks.nodes() == [0, 5]
  blocks.clear(graph)
  expect blocks.nodes() == []
}

test "a node that's blocked again and again waits once on each edge" {
  graph = graph_of(3, [(0, 1), (0, 2)])
  var blocks = Blocks.new(graph)
  for _ in 0..10 {
    blocks.block(graph, 0)
    blocks.free_behind(graph, 1)
  }

  expect blocks.waiting == [[], [], [1]]
}
