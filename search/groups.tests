import ./samples { Sample, graph_of }

fn listed(take groups: Groups) -> List<List<Size>> {
  var cycles = List<List<Size>>()
  while groups.next() is some(cycle) { cycles.push(cycle) }
  cycles
}

// Edges 0 and 1 are parallel, 2 leads back, and 3 is a self-loop.
fn small_graph() -> Digraph { graph_of(2, [(0, 1), (0, 1), (1, 0), (1, 1)]) }

test "halving puts a node in the middle of each edge" {
  ends = halved(small_graph(), [3, 1, 0, 2]).edges.map(arc => (arc.from, arc.to))
  expect ends == [(0, 5), (1, 5), (2, 5), (3, 4), (4, 2), (4, 1), (5, 3), (5, 0)]
}

test "groups by edge come in order of their keys, and each cycle begins at its group's edge" {
  keys: List<Size?> = [none, 5, 7, 2]
  expect listed(Groups.by_edge(small_graph(), keys, 2)) == [[3], [1, 2], [2, 0]]
  expect listed(Groups.by_edge(small_graph(), keys, 1)) == [[3]]
}

test "a limit that's no less than the number of nodes gets Johnson's search" {
  keys: List<Size?> = [0, 1, 2, 3]
  max_edges = each(2, 3, Size.largest())
  expect Groups.by_node(small_graph(), 2, max_edges).engine is :unlimited(_)
  expect Groups.by_edge(small_graph(), keys, max_edges).engine is :unlimited(_)
}

test "a search stops before a given group, and can carry on from there" {
  graph = graph_of(3, [(0, 1), (0, 1), (1, 0), (1, 1), (2, 2)])
  var groups = Groups.by_node(graph, 3, each(2, Size.largest()))
  expect groups.next(stop_at: 0) is none
  expect groups.next(stop_at: 1) == [0, 2] and groups.next(stop_at: 1) == [1, 2]
  expect groups.next(stop_at: 1) is none and groups.next(stop_at: 1) is none
  expect listed(groups) == [[3], [4]]
}

test "moving on stops counting only when it's past both of its limits" {
  var groups = Groups.by_node(graph_of(2, List.filled(10, (0, 0)) + [(1, 1)]), 2, 2)
  expect groups.next() == [0]
  for (exact_up_to, max_work, report) in [
    (3, 0, PassedOver.at_least(4)),
    (0, 10, PassedOver.at_least(6)),
    (9, 0, PassedOver.exactly(9)),
    (0, 100, PassedOver.exactly(9)),
  ] {
    var moved = copy groups
    expect moved.move_on(exact_up_to, max_work, 0) == report
    expect moved.move_on(exact_up_to, max_work, 0) == :exactly(0)
    expect listed(moved) == [[10]]
  }
}

test "it may work longer for each edge that's in reach of the group" {
  var groups = Groups.by_node(graph_of(2, List.filled(10, (0, 0)) + [(1, 1)]), 2, 2)
  expect groups.next() == [0]
  var hurried = copy groups
  expect hurried.move_on(0, 2, work_per_edge: 0) == :at_least(2)
  expect groups.move_on(0, 2, work_per_edge: 2) == :exactly(9)
}

test "cutting a count short drops just the rest of the group" (sample: Sample) {
  graph = sample.graph()
  (is_by_edge, max_edges) = (each(false, true), each(3, Size.largest()))
  var groups = if is_by_edge {
    keys: List<Size?> = List.filled_by(graph.edges.size, i => if i % 2 == 0 { i } else { none })
    Groups.by_edge(graph, keys, max_edges)
  } else {
    Groups.by_node(graph, graph.node_count, max_edges)
  }

  all = listed(copy groups)
  for group in all.chunks_by(cycle => if is_by_edge {
    cycle[0]
  } else {
    graph.edges[cycle[0]].from
  }) {
    expect groups.next() == group[0]
    expect groups.move_on(1, 0, 0)
      == if group.size > 2 { :at_least(2) } else { :exactly(group.size - 1) }
  }

  expect groups.next() is none
}
