// Why the cycles of the numbered graph are those of the caller's, one for one.

part of cycles

spec fn is_ascending<Node: Ordered>(nodes: [Node]) -> Bool {
  every j in 0..nodes.size {
    every i in 0..j { nodes[i] < nodes[j] }
  }
}

spec fn are_distinct<Node: Ordered>(nodes: [Node]) -> Bool {
  every j in 0..nodes.size {
    every i in 0..j { nodes[i] != nodes[j] }
  }
}

// These could be the nodes that a filter kept.
spec fn are_nodes_for<Node: Ordered, Label>(edges: [Edge<Node, Label>], nodes: [Node]) -> Bool {
  is_ascending(nodes) and nodes.size <= 2 * edges.size
}

// So many of these nodes are chosen, and those come first, in ascending order.
spec fn has_chosen_first<Node: Ordered>(nodes: [Node], chosen: [Node], count: Int) -> Bool {
  0 <= count <= nodes.size
    and are_distinct(nodes)
    and (every i, node in nodes { (i < count) == chosen.has(node) })
    and is_ascending(nodes[..count])
}

proof fn chosen_come_first<Node: Ordered>(
  nodes: [Node],
  chosen: [Node],
  starts: [Node],
  others: [Node],
) {
  require is_ascending(starts), every node in starts { nodes.has(node) and chosen.has(node) }
  require is_ascending(others), every node in others { nodes.has(node) and not chosen.has(node) }
  require every node in nodes { starts.has(node) or others.has(node) }
  claim has_chosen_first(starts + others, chosen, starts.size)
  claim every node: Node { (starts + others).has(node) == nodes.has(node) }
}

spec fn joins<Node: Ordered, Label>(nodes: [Node], edge: Edge<Node, Label>) -> Bool {
  nodes.has(edge.from) and nodes.has(edge.to)
}

spec fn stands_for<Node: Ordered, Label>(nodes: [Node], arc: Arc, edge: Edge<Node, Label>) -> Bool {
  arc.from < nodes.size
    and arc.to < nodes.size
    and nodes[arc.from] == edge.from
    and nodes[arc.to] == edge.to
}

// There's one link for each edge before the end that joins two of the nodes, and there are no
// others.
spec fn are_links<Node: Ordered, Label>(
  edges: [Edge<Node, Label>],
  nodes: [Node],
  links: [Link],
  end: Int,
) -> Bool {
  end <= edges.size
    and (every link in links {
      link.position < end and stands_for(nodes, link.arc, edges[link.position])
    })
    and (every j in 0..links.size {
      every i in 0..j { links[i].position != links[j].position }
    })
    and every at in 0..end {
      if joins(nodes, edges[at]) {
        any link in links { link.position == at }
      }
    }
}

// Each of the graph's edges stands for a different one of the caller's, and they meet at the
// same nodes. Those that leave one node are in the caller's order.
spec fn is_numbering<Node: Ordered, Label>(
  edges: [Edge<Node, Label>],
  positions: [Size],
  graph: Digraph,
) -> Bool {
  positions.size == graph.edges.size
    and (every at in positions { at < edges.size })
    and (every j in 0..positions.size {
      every i in 0..j { positions[i] != positions[j] }
    })
    and (every j in 0..positions.size {
      every i in 0..j {
        if graph.edges[i].from == graph.edges[j].from { positions[i] < positions[j] }
      }
    })
    and every a in 0..positions.size {
      every b in 0..positions.size {
        meet_alike(edges[positions[a]], edges[positions[b]], graph.edges[a], graph.edges[b])
      }
    }
}

spec fn meet_alike<Node: Ordered, Label>(
  a: Edge<Node, Label>,
  b: Edge<Node, Label>,
  arc_a: Arc,
  arc_b: Arc,
) -> Bool {
  (a.from == b.from) == (arc_a.from == arc_b.from) and (a.to == b.from) == (arc_a.to == arc_b.from)
}

// The edges that begin groups are the chosen ones, and the groups are in the documented order.
spec fn is_ranking<Node: Ordered, Label>(
  edges: [Edge<Node, Label>],
  positions: [Size],
  through: Through<Node>,
  groups: Groups,
) -> Bool {
  (every number, at in positions {
    through.has(edges, at) == (groups.rank(number) < groups.count())
  })
    and every a in 0..positions.size {
      every b in 0..positions.size {
        through.leads(edges, positions[a], positions[b])
          == (groups.rank(a) < min(groups.count(), groups.rank(b)))
      }
    }
}

proof fn chosen_nodes_rank<Node: Ordered, Label>(
  edges: [Edge<Node, Label>],
  chosen: List<Node>,
  nodes: [Node],
  count: Int,
  graph: Digraph,
  positions: [Size],
  groups: Groups,
) {
  require has_chosen_first(nodes, chosen, count), not groups.is_by_edge()
  require positions.size == graph.edges.size, groups.graph.is_like(graph)
  require every number, at in positions {
    at < edges.size and stands_for(nodes, graph.edges[number], edges[at])
  }

  require every edge, arc in graph.edges {
    (groups.graph.source(edge) < groups.count()) == (arc.from < count)
  }

  claim is_ranking(edges, positions, :nodes(chosen), groups)
}

spec fn is_cycle_within<Node: Ordered, Label>(
  edges: [Edge<Node, Label>],
  positions: [Size],
  cycle: [Size],
) -> Bool {
  is_cycle(edges, cycle) and every at in cycle { positions.has(at) }
}

spec fn positions_of(positions: [Size], numbers: [Size]) -> [Size] {
  numbers.map(number => positions.get(number) else 0)
}

spec fn numbers_of(positions: [Size], cycle: [Size]) -> [Size] {
  cycle.map(at => Size.of(positions.find(at) else 0) else 0)
}

// Whether this is a cycle that the filter and the choice let through.
spec fn Search.is_candidate(self, cycle: [Size]) -> Bool {
  is_cycle_within(@edges, @positions, cycle) and @through.is_met_by(@edges, cycle)
}

// A cycle as the numbered search finds it.
spec fn Search.numbers_for(self, cycle: [Size]) -> [Size] {
  numbers_of(@positions, @through.reading(@edges, cycle))
}

spec fn Search.is_in_a_group(self, numbers: [Size]) -> Bool {
  @groups.begins_at_least_rank(numbers) and @groups.rank(numbers[0]) < @groups.count()
}

// Whether it has yet to return just the cycles among these nodes that meet this limit and choice.
spec fn Search.is_start_of(
  self,
  edges: [Edge<Node, Label>],
  nodes: [Node],
  max_edges: Size,
  through: Through<Node>,
) -> Bool {
  @is_valid()
    and identical(@edges, edges)
    and identical(@through, through)
    and not @is_mid_group()
    and @kept_count() == edges.count(edge => joins(nodes, edge))
    and (if @limit() is some(limit) { limit == max_edges and limit < nodes.size })
    and every cycle: List<Size> {
      @has_left(cycle)
        == (is_cycle(edges, cycle)
          and cycle.size <= max_edges
          and through.is_met_by(edges, cycle)
          and every at in cycle { nodes.has(edges[at].from) })
    }
}

proof fn readings_correspond<Node: Ordered + Copy, Label: Copy>(
  search: Search<Node, Label>,
  numbers: [Size],
  reading: [Size],
) {
  require search.is_valid(), numbers.size == reading.size
  require every i, number in numbers {
    number < search.positions.size and search.positions[number] == reading[i]
  }

  claim search.is_in_a_group(numbers) == is_reading(search.edges, search.through, reading)

  (edges, graph) = (search.edges, search.groups.graph)
  prove every i in 0..reading.size {
    every j in 0..reading.size {
      meet_alike(
        edges[reading[i]],
        edges[reading[j]],
        graph.edges[numbers[i]],
        graph.edges[numbers[j]],
      )
    }
  }

  prove graph.is_loop(numbers) == is_loop(edges, reading)
  prove every i in 0..reading.size {
    search.through.leads(edges, reading[0], reading[i])
      == (search.groups.rank(numbers[0])
        < min(search.groups.count(), search.groups.rank(numbers[i])))
  }
}

proof fn numbers_are_reading<Node: Ordered + Copy, Label: Copy>(
  search: Search<Node, Label>,
  numbers: [Size],
  reading: [Size],
) {
  require search.is_valid(),
    search.is_in_a_group(numbers),
    reading == positions_of(search.positions, numbers)
  claim is_reading(search.edges, search.through, reading)
  claim numbers_of(search.positions, reading) == numbers
    and every at in reading { search.positions.has(at) }

  readings_correspond(search, numbers, reading)
}

proof fn reading_has_cycle<Node: Ordered + Copy, Label: Copy>(
  search: Search<Node, Label>,
  numbers: [Size],
  reading: [Size],
  least: Int,
) {
  require is_reading(search.edges, search.through, reading), 0 <= least < reading.size
  require numbers_of(search.positions, reading) == numbers,
    every at in reading { search.positions.has(at) }
  require every at in reading { search.edges[reading[least]].from <= search.edges[at].from }
  claim search.is_candidate(rotated(reading, least))
    and search.numbers_for(rotated(reading, least)) == numbers

  rotating_keeps_loop(search.edges, reading, least)
  prove is_cycle(search.edges, rotated(reading, least))
}

proof fn candidate_has_numbers<Node: Ordered + Copy, Label: Copy>(
  search: Search<Node, Label>,
  cycle: [Size],
) {
  require search.is_valid(), search.is_candidate(cycle)
  claim search.is_in_a_group(search.numbers_for(cycle))
    and search.numbers_for(cycle).size == cycle.size
  claim positions_of(search.positions, search.numbers_for(cycle))
    == search.through.reading(search.edges, cycle)

  reading = search.through.reading(search.edges, cycle)
  cycle_has_reading(search.edges, search.through, cycle)
  prove every at in reading { search.positions.has(at) }
  readings_correspond(search, search.numbers_for(cycle), reading)
}

proof fn all_are_left<Node: Ordered + Copy, Label: Copy>(
  search: Search<Node, Label>,
  nodes: [Node],
  max_edges: Size,
) {
  require search.is_valid(), search.groups.is_start_of(search.groups.graph, max_edges)
  require search.groups.graph.node_count <= nodes.size
  require search.kept_count() == search.edges.count(edge => joins(nodes, edge))
  require every at, edge in search.edges { search.positions.has(at) == joins(nodes, edge) }
  claim search.is_start_of(search.edges, nodes, max_edges, search.through)

  prove every cycle: List<Size> {
    if search.is_candidate(cycle) { search.has_left(cycle) == (cycle.size <= max_edges) }
  } by {
    candidate_has_numbers(search, cycle)
  }

  prove every cycle: List<Size> {
    if is_cycle(search.edges, cycle) and every at in cycle { nodes.has(search.edges[at].from) } {
      is_cycle_within(search.edges, search.positions, cycle)
    }
  }
}

// Two readings first differ either in their groups, or in which edge they take from the same node.
proof fn orders_correspond<Node: Ordered + Copy, Label: Copy>(
  search: Search<Node, Label>,
  first: [Size],
  second: [Size],
) {
  require search.is_valid(), search.is_candidate(first), search.is_candidate(second)
  require search.groups.comes_before(search.numbers_for(first), search.numbers_for(second))
  claim search.through.comes_before(search.edges, first, second)

  (positions, graph) = (search.positions, search.groups.graph)
  (a, b) = (search.numbers_for(first), search.numbers_for(second))
  candidate_has_numbers(search, first)
  candidate_has_numbers(search, second)
  prove search.through.leads(search.edges, positions[a[0]], positions[b[0]])
    == (search.groups.rank(a[0]) < search.groups.rank(b[0]))
  if graph.source(a[0]) == graph.source(b[0]) and is_earlier(a, b) {
    positions_keep_order(search.edges, positions, graph, a, b)
  }
}

proof fn positions_keep_order<Node: Ordered, Label>(
  edges: [Edge<Node, Label>],
  positions: [Size],
  graph: Digraph,
  a: [Size],
  b: [Size],
) {
  require is_numbering(edges, positions, graph), graph.is_loop(a), graph.is_loop(b)
  require graph.source(a[0]) == graph.source(b[0]), is_earlier(a, b)
  claim is_earlier(positions_of(positions, a), positions_of(positions, b))

  prove every i in 0..min(a.size, b.size) {
    if a[..i] == b[..i] and a[i] < b[i] {
      is_earlier(positions_of(positions, a), positions_of(positions, b))
    }
  } by {
    prove positions_of(positions, a)[..i] == positions_of(positions, b)[..i]
  }
}

// When the numbered search returns a cycle, the caller's search has just that one less, and it was
// the first.
proof fn one_is_taken<Node: Ordered + Copy, Label: Copy>(
  before: Search<Node, Label>,
  after: Search<Node, Label>,
  numbers: [Size],
  found: [Size],
) {
  require after.is_valid(), after.has_same_task(before), after.positions == before.positions
  require after.is_candidate(found),
    after.numbers_for(found) == numbers,
    before.groups.has_left(numbers)
  require every other: List<Size> {
    after.groups.has_left(other) == (before.groups.has_left(other) and other != numbers)
  }

  require every other: List<Size> {
    if after.groups.has_left(other) { after.groups.comes_before(numbers, other) }
  }

  claim before.has_left(found)
  claim every cycle: List<Size> {
    after.has_left(cycle) == (before.has_left(cycle) and cycle != found)
  }

  claim every cycle: List<Size> {
    if after.has_left(cycle) { after.through.comes_before(after.edges, found, cycle) }
  }

  prove every cycle: List<Size> {
    if after.is_candidate(cycle) {
      after.numbers_for(cycle).size == cycle.size
        and (after.numbers_for(cycle) == numbers) == (cycle == found)
    }
  } by {
    candidate_has_numbers(after, cycle)
    candidate_has_numbers(after, found)
    reading_tells_cycle(after.edges, after.through, cycle)
    reading_tells_cycle(after.edges, after.through, found)
  }

  prove every cycle: List<Size> {
    if after.has_left(cycle) { after.through.comes_before(after.edges, found, cycle) }
  } by {
    orders_correspond(after, found, cycle)
  }
}
