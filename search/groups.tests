import ./samples { graph_of }

fn listed(take groups: Groups) -> List<List<Size>> {
  var cycles = List<List<Size>>()
  while groups.next() is some(cycle) { cycles.push(cycle) }
  cycles
}

// Edges 0 and 1 are parallel, 2 leads back, and 3 is a self-loop.
fn small_graph() -> Digraph { graph_of(2, [(0, 1), (0, 1), (1, 0), (1, 1)]) }

test "halving puts a node in the middle of each edge" {
  ends = halved(small_graph(), [3, 1, 0, 2]).edges.map(arc => (arc.from, arc.to))
  expect ends == [(0, 5), (1, 5), (2, 5), (3, 4), (4, 2), (4, 1), (5, 3), (5, 0)]
}

test "groups by edge come in order of their keys, and each cycle begins at its group's edge" {
  keys: List<Size?> = [none, 5, 7, 2]
  expect listed(Groups.by_edge(small_graph(), keys, 2)) == [[3], [1, 2], [2, 0]]
  expect listed(Groups.by_edge(small_graph(), keys, 1)) == [[3]]
}

test "a limit that's no less than the number of nodes gets Johnson's search" {
  keys: List<Size?> = [0, 1, 2, 3]
  max_edges = each(2, 3, Size.largest())
  expect Groups.by_node(small_graph(), 2, max_edges).engine is :unlimited(_)
  expect Groups.by_edge(small_graph(), keys, max_edges).engine is :unlimited(_)
}

test "a search stops before a given group, and can carry on from there" {
  graph = graph_of(3, [(0, 1), (0, 1), (1, 0), (1, 1), (2, 2)])
  var groups = Groups.by_node(graph, 3, each(2, Size.largest()))
  expect groups.next(stop_at: 0) is none
  expect groups.next(stop_at: 1) == [0, 2] and groups.next(stop_at: 1) == [1, 2]
  expect groups.next(stop_at: 1) is none and groups.next(stop_at: 1) is none
  expect listed(groups) == [[3], [4]]
}
