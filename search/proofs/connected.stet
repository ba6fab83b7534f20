// Why each component is strongly connected. What a root can reach, among the nodes that are left,
// is inside the tree that ends with it in finish order, and all of that tree can reach the root.

part of components

spec fn others_are_connected(graph: Digraph, labels: [Int], label: Int) -> Bool {
  every other: Int { other == label or is_connected(graph, labels, other) }
}

// Every node with this label is one of these.
spec fn is_among(labels: [Int], label: Int, nodes: [Size]) -> Bool {
  every node in 0..labels.size {
    if labels[node] == label { nodes.has(node) }
  }
}

// The root can reach every node that shares its label, so a trap that has the root has them all.
spec fn is_reached(graph: Digraph, labels: [Int], root: Size) -> Bool {
  root < labels.size and every marks: List<Bool> {
    if is_trap(graph, labels, labels[root], marks) and marks[root] {
      every node, label in labels {
        if label == labels[root] { marks[node] }
      }
    }
  }
}

// A label that wasn't in use has been given to just what the root could reach in its component.
spec fn is_split_off(graph: Digraph, before: [Int], after: [Int], root: Size, fresh: Int) -> Bool {
  before.size == graph.node_count
    and root < before.size
    and not before.has(fresh)
    and is_relabeled(before, after, before[root], fresh)
    and after[root] == fresh
    and is_reached(graph, after, root)
    and every arc in graph.edges {
      not (after[arc.from] == fresh and after[arc.to] == before[root])
    }
}

proof fn one_more_is_reached(graph: Digraph, before: [Int], after: [Int], root: Size, edge: Size) {
  require before.size == graph.node_count, is_reached(graph, before, root)
  require edge < graph.edges.size, before[graph.edges[edge].from] == before[root]
  require after == before.with_item_at(graph.edges[edge].to, before[root])
  claim is_reached(graph, after, root)
}

// A backward search from one node finds all of its component, since what it missed would be a trap.
proof fn closed_is_whole(
  graph: Digraph,
  reversed: Digraph,
  labels: [Int],
  found: [Size],
  node: Size,
) {
  require reversed.is_reverse_of(graph),
    is_closed(reversed, labels, found),
    labels.size <= Size.max_items()
  require node < labels.size, found.has(node), is_connected(graph, labels, labels[node])
  claim is_among(labels, labels[node], found)

  missed = range_list(0, labels.size).map(other => not found.has(other))
  prove is_trap(graph, labels, labels[node], missed)
  prove marks_all_or_none(labels, labels[node], missed)
}

proof fn split_off_is_connected(
  graph: Digraph,
  reversed: Digraph,
  order: [Size],
  before: [Int],
  after: [Int],
  fresh: Int,
) {
  require reversed.is_reverse_of(graph),
    ends_with_tree(reversed, order),
    before.size <= Size.max_items()
  require is_split_off(graph, before, after, order[order.size - 1], fresh)
  require is_among(before, before[order[order.size - 1]], order)
  require has_all_children(graph, order, before)
  claim is_connected(graph, after, fresh)

  root = order[order.size - 1]
  prove every first in 0..order.size {
    if is_tree(reversed, order, first) { is_connected(graph, after, fresh) }
  } by {
    tree = range_list(0, before.size).map(node => order[first..].has(node))

    // The tree is a trap that has the root, so it has all that was split off.
    prove is_trap(graph, after, fresh, tree) and tree[root]
    prove every node, label in after {
      if label == fresh { order[first..].has(node) }
    }

    prove every marks: List<Bool> {
      if is_trap(graph, after, fresh, marks) { marks_all_or_none(after, fresh, marks) }
    } by {
      prove every i in first..order.size {
        if after[order[i]] == fresh and marks[order[i]] { marks[root] }
      } by {
        climbs_to_root(graph, reversed, order, before, after, fresh, marks, first, i)
      }
    }
  }
}

// Any of these nodes that has an edge to one with the last's label has that label too.
spec fn has_all_children(graph: Digraph, order: [Size], labels: [Int]) -> Bool {
  order.size > 0 and (every node in order { node < labels.size }) and every child in order {
    every parent in order {
      if graph.joins(child, parent) and labels[parent] == labels[order[order.size - 1]] {
        labels[child] == labels[parent]
      }
    }
  }
}

proof fn climbs_to_root(
  graph: Digraph,
  reversed: Digraph,
  order: [Size],
  before: [Int],
  after: [Int],
  fresh: Int,
  marks: [Bool],
  first: Int,
  at: Int,
) {
  require reversed.is_reverse_of(graph), is_tree(reversed, order, first), first <= at < order.size
  require is_split_off(graph, before, after, order[order.size - 1], fresh)
  require has_all_children(graph, order, before), is_trap(graph, after, fresh, marks)
  decreases order.size - at
  claim before[order[at]] == before[order[order.size - 1]]
  claim if after[order[at]] == fresh and marks[order[at]] { marks[order[order.size - 1]] }

  root = order[order.size - 1]
  if at < order.size - 1 {
    prove every parent in at + 1..order.size {
      if reversed.joins(order[parent], order[at]) {
        before[order[at]] == before[root]
          and if after[order[at]] == fresh and marks[order[at]] { marks[root] }
      }
    } by {
      climbs_to_root(graph, reversed, order, before, after, fresh, marks, first, parent)
    }
  }
}
