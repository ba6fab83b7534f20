// Why no cycle is ever split between components. That holds for any order of roots, so these proofs
// say nothing of finish_order, which only makes the components as small as they can be.

part of components

spec fn splits_no_cycle(graph: Digraph, before: Components, after: Components) -> Bool {
  every cycle: List<Size> {
    if graph.is_cycle(cycle) and before.keeps_whole(graph, cycle) {
      after.keeps_whole(graph, cycle)
    }
  }
}

// The only change is that some nodes have gone from one label to another.
spec fn is_relabeled(before: [Int], after: [Int], from: Int, to: Int) -> Bool {
  after.size == before.size and every node, label in after {
    label == before[node] or (before[node] == from and label == to)
  }
}

// If no edge leads from the new label to the old one, the new one spreads all the way around any
// cycle that it touches.
proof fn cycle_moves_together(
  graph: Digraph,
  before: Components,
  after: Components,
  label: Int,
  cycle: [Size],
) {
  require before.fits(graph), is_relabeled(before.labels, after.labels, label, after.last_label)
  require every arc in graph.edges {
    not (after.labels[arc.from] == after.last_label and after.labels[arc.to] == label)
  }

  require graph.is_cycle(cycle), before.keeps_whole(graph, cycle)
  claim after.keeps_whole(graph, cycle)

  // The labels never fall along the cycle, which ends where it began, so they're all equal.
  prove every i in 0..cycle.size {
    after.labels[graph.source(cycle[i])] <= after.labels[graph.target(cycle[i])]
  }
}

// The total weight of the nodes that have this label.
spec fn weight_with_label(graph: Digraph, labels: [Int], label: Int) -> Int {
  graph.weight_where(node => labels.get(node) == label)
}

// split_off may yet look at the pending nodes, and those that still have the label.
spec fn work_to_split(graph: Digraph, labels: [Int], label: Int, pending: [Size]) -> Int {
  weight_with_label(graph, labels, label) + pending.sum(node => graph.weight(node))
}

proof fn relabeling_weighs(graph: Digraph, before: [Int], after: [Int], node: Size) {
  require before.size == graph.node_count, after.size == before.size, node < before.size
  require after == before.with_item_at(node, after[node]), after[node] != before[node]
  claim weight_with_label(graph, after, before[node])
    == weight_with_label(graph, before, before[node]) - graph.weight(node)

  label = before[node]
  digraph.one_less_weighs_less(
    graph,
    other => after.get(other) == label,
    other => before.get(other) == label,
    node,
  )
}
