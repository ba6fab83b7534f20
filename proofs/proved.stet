// Why filtering is the same as deleting. The edges that are left keep their order, so renumbering
// them changes neither which lists are cycles nor which of two comes first.

part of proved

// The edges that are left are those at the kept positions, which ascend.
spec fn is_selection<Node: Ordered>(
  edges: [Edge<Node, Int>],
  kept: [Size],
  left: [Edge<Node, Int>],
) -> Bool {
  kept.size == left.size
    and (every i, at in kept { at < edges.size and identical(left[i], edges[at]) })
    and every j in 0..kept.size {
      every i in 0..j { kept[i] < kept[j] }
    }
}

spec fn is_kept<Node: Ordered + Key>(edge: Edge<Node, Int>, rejected: Set<Node>) -> Bool {
  not rejected.has(edge.from) and not rejected.has(edge.to)
}

spec fn kept_positions<Node: Ordered + Key>(
  edges: [Edge<Node, Int>],
  rejected: Set<Node>,
  end: Size,
) -> [Size] {
  require end <= edges.size
  decreases end
  claim is_selection(edges[..end], result, edges[..end].filter(edge => is_kept(edge, rejected)))
  claim every at in 0..end { result.has(at) == is_kept(edges[at], rejected) }

  if end == 0 { return [] }
  before = kept_positions(edges, rejected, end - 1)
  if is_kept(edges[end - 1], rejected) { before + [end - 1] } else { before }
}

spec fn restored(kept: [Size], cycle: [Size]) -> [Size] { cycle.map(at => kept.get(at) else 0) }

spec fn renumbered(kept: [Size], cycle: [Size]) -> [Size] {
  cycle.map(at => Size.of(kept.find(at) else 0) else 0)
}

proof fn cycle_is_restored<Node: Ordered>(
  edges: [Edge<Node, Int>],
  kept: [Size],
  left: [Edge<Node, Int>],
  cycle: [Size],
) {
  require is_selection(edges, kept, left), every at in cycle { at < left.size }
  claim is_cycle(edges, restored(kept, cycle)) == is_cycle(left, cycle)

  prove every i, at in restored(kept, cycle) {
    at < edges.size and identical(edges[at], left[cycle[i]])
  }
}

proof fn order_is_restored<Node: Ordered>(
  edges: [Edge<Node, Int>],
  kept: [Size],
  left: [Edge<Node, Int>],
  a: [Size],
  b: [Size],
) {
  require is_selection(edges, kept, left), comes_before(left, a, b)
  claim comes_before(edges, restored(kept, a), restored(kept, b))

  cycle_is_restored(edges, kept, left, a)
  prove every i in 0..min(a.size, b.size) {
    if a[..i] == b[..i] and a[i] < b[i] {
      restored(kept, a)[..i] == restored(kept, b)[..i]
        and restored(kept, a)[i] < restored(kept, b)[i]
    }
  }
}

proof fn order_is_one_way<Node: Ordered>(edges: [Edge<Node, Int>], a: [Size], b: [Size]) {
  require comes_before(edges, a, b)
  claim not comes_before(edges, b, a)
}

proof fn wanted_is_restored<Node: Ordered + Key>(
  edges: [Edge<Node, Int>],
  rejected: Set<Node>,
  kept: [Size],
  left: [Edge<Node, Int>],
  cycle: [Size],
) {
  require is_selection(edges, kept, left), is_wanted(edges, rejected, cycle)
  require every at, edge in edges { kept.has(at) == is_kept(edge, rejected) }
  claim is_cycle(left, renumbered(kept, cycle)) and restored(kept, renumbered(kept, cycle)) == cycle

  prove every i, at in cycle { kept.has(at) } by {
    prove edges[at].to == edges[cycle[if i + 1 < cycle.size { i + 1 } else { 0 }]].from
  }

  prove restored(kept, renumbered(kept, cycle)) == cycle

  cycle_is_restored(edges, kept, left, renumbered(kept, cycle))
}

proof fn deleting_renumbers<Node: Ordered + Key>(
  edges: [Edge<Node, Int>],
  rejected: Set<Node>,
  left: [Edge<Node, Int>],
  by_filtering: [List<Size>],
  by_deleting: [List<Size>],
) {
  require edges.size <= Size.max_items(),
    identical(left, edges.filter(edge => is_kept(edge, rejected)))
  require every cycle: List<Size> { by_filtering.has(cycle) == is_wanted(edges, rejected, cycle) }
  require every cycle: List<Size> { by_deleting.has(cycle) == is_cycle(left, cycle) }
  require every cycle in by_filtering { cycle.size <= Size.max_items() }
  require every cycle in by_deleting { cycle.size <= Size.max_items() }
  require is_in_order(edges, by_filtering), is_in_order(left, by_deleting)
  claim by_filtering.size == by_deleting.size and every i in 0..by_filtering.size {
    by_filtering[i].map(at => edges[at]) == by_deleting[i].map(at => left[at])
  }

  kept = kept_positions(edges, rejected, edges.size)
  prove every at, edge in edges { kept.has(at) == is_kept(edge, rejected) }
  all = by_deleting.map(cycle => restored(kept, cycle))
  prove every j in 0..all.size {
    every i in 0..j {
      comes_before(edges, all[i], all[j]) and not comes_before(edges, all[j], all[i])
    }
  } by {
    order_is_restored(edges, kept, left, by_deleting[i], by_deleting[j])
    order_is_one_way(edges, all[i], all[j])
  }

  prove every j in 0..by_filtering.size {
    every i in 0..j { not comes_before(edges, by_filtering[j], by_filtering[i]) }
  } by {
    order_is_one_way(edges, by_filtering[i], by_filtering[j])
  }

  prove every i, cycle in all { by_filtering.has(cycle) } by {
    prove is_cycle(left, by_deleting[i])
    cycle_is_restored(edges, kept, left, by_deleting[i])
    prove is_wanted(edges, rejected, cycle)
  }

  prove every cycle in by_filtering { all.has(cycle) } by {
    prove by_filtering.has(cycle) and cycle.size <= Size.max_items()
    prove is_wanted(edges, rejected, cycle)
    wanted_is_restored(edges, rejected, kept, left, cycle)
    prove by_deleting.has(renumbered(kept, cycle))
  }

  same_members_sorted(by_filtering, all, (a, b) => comes_before(edges, a, b))
}
