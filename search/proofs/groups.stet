// Why the cycles of the halved graph are those of the whole one, one for one and in the same order.

part of groups

// This lists each of the graph's edges once.
spec fn is_order_of(graph: Digraph, order: [Size]) -> Bool {
  order.size == graph.edges.size
    and (every edge in order { edge < order.size })
    and (every edge in 0..order.size { order.has(edge) })
    and order.all_distinct(edge => edge)
}

spec fn middle_of(order: [Size], edge: Int) -> Int { order.find_where(each => each == edge) else 0 }

spec fn is_halving(graph: Digraph, order: [Size], halved: Digraph) -> Bool {
  is_order_of(graph, order)
    and halved.node_count == order.size + graph.node_count
    and halved.edges.size == 2 * order.size
    and every half, arc in halved.edges {
      if half < order.size {
        arc.from == half and arc.to == order.size + graph.target(order[half])
      } else {
        arc.from == order.size + graph.source(half - order.size)
          and arc.to < order.size
          and order[arc.to] == half - order.size
      }
    }
}

// A cycle's halves begin with the second half of its first edge, and end with that edge's first
// half.
spec fn are_halves(order: [Size], cycle: [Size], halves: [Size]) -> Bool {
  halves.size == 2 * cycle.size and every i, half in halves {
    if i % 2 == 0 {
      half < order.size and order[half] == cycle[i / 2]
    } else {
      half == order.size + cycle[if i + 1 < halves.size { i / 2 + 1 } else { 0 }]
    }
  }
}

spec fn half_at(order: [Size], cycle: [Size], i: Int) -> Size {
  half = if i % 2 == 0 {
    middle_of(order, cycle.get(i / 2) else 0)
  } else {
    order.size + (cycle.get(i / 2 + 1) else cycle.first() else 0)
  }

  if 0 <= half <= 1 << 56 { half } else { 0 }
}

spec fn halves_of(order: [Size], cycle: [Size]) -> [Size] {
  range_list(0, 2 * cycle.size).map(i => half_at(order, cycle, i))
}

spec fn begins_first(order: [Size], cycle: [Size]) -> Bool {
  every i in 1..cycle.size { middle_of(order, cycle[0]) < middle_of(order, cycle[i]) }
}

proof fn loop_has_halves(graph: Digraph, order: [Size], halved: Digraph, cycle: [Size]) {
  require is_halving(graph, order, halved), graph.is_loop(cycle), begins_first(order, cycle)
  claim are_halves(order, cycle, halves_of(order, cycle))
    and halved.is_cycle(halves_of(order, cycle))
  claim halved.source(halves_of(order, cycle)[0]) == middle_of(order, cycle[0])
  claim halves_of(order, cycle).size <= Size.max_items()

  halves_are_cycle(graph, order, halved, cycle, halves_of(order, cycle))
  digraph.loop_is_short(halved, halves_of(order, cycle))
}

proof fn halves_are_cycle(
  graph: Digraph,
  order: [Size],
  halved: Digraph,
  cycle: [Size],
  halves: [Size],
) {
  require is_halving(graph, order, halved), graph.is_loop(cycle), begins_first(order, cycle)
  require are_halves(order, cycle, halves)
  claim halved.is_cycle(halves) and halved.source(halves[0]) == middle_of(order, cycle[0])

  prove every i, half in halves {
    half < halved.edges.size
      and if i % 2 == 0 {
        half < order.size
          and halved.source(half) == middle_of(order, cycle[i / 2])
          and halved.target(half) == order.size + graph.target(cycle[i / 2])
      } else {
        halved.source(half)
            == order.size + graph.source(cycle[if i + 1 < halves.size { i / 2 + 1 } else { 0 }])
          and halved.target(half)
            == middle_of(order, cycle[if i + 1 < halves.size { i / 2 + 1 } else { 0 }])
      }
  }
}

// A cycle that begins in the middle of an edge is there again after every other half.
proof fn halves_alternate(
  graph: Digraph,
  order: [Size],
  halved: Digraph,
  halves: [Size],
  end: Int,
) {
  require is_halving(graph, order, halved), halved.is_cycle(halves)
  require halved.source(halves[0]) < order.size, 1 <= end <= halves.size
  decreases end
  claim every i in 0..end { (halves[i] < order.size) == (i % 2 == 0) }

  if end > 1 { halves_alternate(graph, order, halved, halves, end - 1) }
}

proof fn halves_make_loop(
  graph: Digraph,
  order: [Size],
  halved: Digraph,
  halves: [Size],
  cycle: [Size],
) {
  require is_halving(graph, order, halved), halved.is_cycle(halves)
  require halved.source(halves[0]) < order.size, cycle.size == halves.size / 2
  require every i, edge in cycle { order.get(halves[2 * i]) == edge }
  claim graph.is_loop(cycle) and begins_first(order, cycle)
  claim are_halves(order, cycle, halves) and halves_of(order, cycle) == halves
  claim middle_of(order, cycle[0]) == halved.source(halves[0])

  halves_alternate(graph, order, halved, halves, halves.size)
  prove halves[halves.size - 1] >= order.size and halves.size == 2 * cycle.size

  prove every i, half in halves {
    if i % 2 == 1 {
      half == order.size + cycle[if i + 1 < halves.size { i / 2 + 1 } else { 0 }]
    }
  }

  prove every i, edge in cycle {
    edge < order.size
      and middle_of(order, edge) == halved.source(halves[2 * i])
      and order.size + graph.target(edge) == halved.source(halves[2 * i + 1])
      and order.size + graph.source(edge)
        == halved.source(halves[if i > 0 { 2 * i - 1 } else { halves.size - 1 }])
  } by {
    prove halved.target(halves[2 * i]) == halved.source(halves[2 * i + 1])
  }

  prove every i, half in halves { half == half_at(order, cycle, i) }
}

// Two cycles that begin at the same edge first differ in which edge they take from the same node.
proof fn halves_keep_order(
  graph: Digraph,
  order: [Size],
  a: [Size],
  b: [Size],
  halves_a: [Size],
  halves_b: [Size],
) {
  require is_order_of(graph, order), graph.is_loop(a), graph.is_loop(b)
  require are_halves(order, a, halves_a),
    are_halves(order, b, halves_b),
    is_earlier(halves_a, halves_b)
  claim middle_of(order, a[0]) < middle_of(order, b[0]) or (a[0] == b[0] and is_earlier(a, b))

  prove every i in 1..min(halves_a.size, halves_b.size) {
    if halves_a[..i] == halves_b[..i] and halves_a[i] < halves_b[i] {
      a[0] == b[0] and is_earlier(a, b)
    }
  } by {
    prove halves_a[0] == halves_b[0] and halves_a[i - 1] == halves_b[i - 1]
    shared = i / 2 + 1
    prove every k in 0..shared { a[k] == b[k] } by { prove halves_a[2 * k] == halves_b[2 * k] }

    // They're at the same node, so if one closes there, the other does too.
    prove graph.target(a[shared - 1]) == graph.target(b[shared - 1])
  }
}

pub proof fn left_is_in_a_group(groups: Groups, cycle: [Size]) {
  require groups.is_valid(), groups.has_left(cycle)
  claim groups.rank(cycle[0]) < groups.count()
}
