// Why the cycles of the numbered graph are those of the caller's, one for one.

part of cycles

spec fn is_ascending<Node: Ordered>(nodes: [Node]) -> Bool {
  every j in 0..nodes.size {
    every i in 0..j { nodes[i] < nodes[j] }
  }
}

spec fn joins<Node: Ordered, Label>(nodes: [Node], edge: Edge<Node, Label>) -> Bool {
  nodes.has(edge.from) and nodes.has(edge.to)
}

spec fn stands_for<Node: Ordered, Label>(nodes: [Node], arc: Arc, edge: Edge<Node, Label>) -> Bool {
  arc.from < nodes.size
    and arc.to < nodes.size
    and nodes[arc.from] == edge.from
    and nodes[arc.to] == edge.to
}

// There's one link for each edge before the end that joins two of the nodes, and there are no
// others.
spec fn are_links<Node: Ordered, Label>(
  edges: [Edge<Node, Label>],
  nodes: [Node],
  links: [Link],
  end: Int,
) -> Bool {
  end <= edges.size
    and (every link in links {
      link.position < end and stands_for(nodes, link.arc, edges[link.position])
    })
    and (every j in 0..links.size {
      every i in 0..j { links[i].position != links[j].position }
    })
    and every at in 0..end {
      if joins(nodes, edges[at]) {
        any link in links { link.position == at }
      }
    }
}

// Each of the graph's edges stands for a different one of the caller's, and their nodes compare
// alike. Those that leave one node are in the caller's order.
spec fn is_numbering<Node: Ordered, Label>(
  edges: [Edge<Node, Label>],
  positions: [Size],
  graph: Digraph,
) -> Bool {
  positions.size == graph.edges.size
    and (every at in positions { at < edges.size })
    and (every j in 0..positions.size {
      every i in 0..j { positions[i] != positions[j] }
    })
    and (every j in 0..positions.size {
      every i in 0..j {
        if graph.edges[i].from == graph.edges[j].from { positions[i] < positions[j] }
      }
    })
    and every a in 0..positions.size {
      every b in 0..positions.size {
        compare_alike(edges[positions[a]], edges[positions[b]], graph.edges[a], graph.edges[b])
      }
    }
}

spec fn compare_alike<Node: Ordered, Label>(
  a: Edge<Node, Label>,
  b: Edge<Node, Label>,
  arc_a: Arc,
  arc_b: Arc,
) -> Bool {
  (a.from < b.from) == (arc_a.from < arc_b.from)
    and (a.from == b.from) == (arc_a.from == arc_b.from)
    and (a.to == b.from) == (arc_a.to == arc_b.from)
}

spec fn is_cycle_within<Node: Ordered, Label>(
  edges: [Edge<Node, Label>],
  positions: [Size],
  cycle: [Size],
) -> Bool {
  is_cycle(edges, cycle) and every at in cycle { positions.has(at) }
}

spec fn positions_of(positions: [Size], numbers: [Size]) -> [Size] {
  numbers.map(number => positions.get(number) else 0)
}

spec fn numbers_of(positions: [Size], cycle: [Size]) -> [Size] {
  cycle.map(at => Size.of(positions.find(at) else 0) else 0)
}

proof fn cycles_correspond<Node: Ordered, Label>(
  edges: [Edge<Node, Label>],
  positions: [Size],
  graph: Digraph,
  numbers: [Size],
  cycle: [Size],
) {
  require is_numbering(edges, positions, graph), numbers.size == cycle.size
  require every i, number in numbers { number < positions.size and positions[number] == cycle[i] }
  claim graph.is_cycle(numbers) == is_cycle(edges, cycle)

  prove every i in 0..cycle.size {
    every j in 0..cycle.size {
      compare_alike(
        edges[cycle[i]],
        edges[cycle[j]],
        graph.edges[numbers[i]],
        graph.edges[numbers[j]],
      )
    }
  }
}

proof fn cycle_has_positions<Node: Ordered, Label>(
  edges: [Edge<Node, Label>],
  positions: [Size],
  graph: Digraph,
  numbers: [Size],
) {
  require is_numbering(edges, positions, graph), graph.is_cycle(numbers)
  claim is_cycle_within(edges, positions, positions_of(positions, numbers))
  claim numbers_of(positions, positions_of(positions, numbers)) == numbers

  cycles_correspond(edges, positions, graph, numbers, positions_of(positions, numbers))
}

proof fn cycle_has_numbers<Node: Ordered, Label>(
  edges: [Edge<Node, Label>],
  positions: [Size],
  graph: Digraph,
  cycle: [Size],
) {
  require is_numbering(edges, positions, graph), is_cycle_within(edges, positions, cycle)
  claim graph.is_cycle(numbers_of(positions, cycle))
  claim positions_of(positions, numbers_of(positions, cycle)) == cycle

  cycles_correspond(edges, positions, graph, numbers_of(positions, cycle), cycle)
}

// Two cycles first differ either in their starts, or in which edge they take from the same node.
proof fn orders_correspond<Node: Ordered, Label>(
  edges: [Edge<Node, Label>],
  positions: [Size],
  graph: Digraph,
  a: [Size],
  b: [Size],
) {
  require is_numbering(edges, positions, graph), graph.is_cycle(a), graph.is_cycle(b)
  require is_earlier(a, b)
  claim comes_before(edges, positions_of(positions, a), positions_of(positions, b))

  cycle_has_positions(edges, positions, graph, a)
  cycle_has_positions(edges, positions, graph, b)
  prove compare_alike(
    edges[positions[a[0]]],
    edges[positions[b[0]]],
    graph.edges[a[0]],
    graph.edges[b[0]],
  )

  prove every i in 0..min(a.size, b.size) {
    if a[..i] == b[..i] and a[i] < b[i] and graph.source(a[0]) >= graph.source(b[0]) {
      graph.source(a[0]) == graph.source(b[0])
        and is_earlier(positions_of(positions, a), positions_of(positions, b))
    }
  } by {
    prove graph.source(a[i]) == graph.source(b[i])
    prove positions_of(positions, a)[..i] == positions_of(positions, b)[..i]
    prove positions_of(positions, a)[i] < positions_of(positions, b)[i]
  }
}
