// What Kosaraju's algorithm needs of the order in which a depth-first search finishes with nodes.
// The graph here is the one that's searched, which is the reversed one.

part of components

// Each node comes just after the nodes that were found from it, and none before those leads to
// them.
spec fn is_finish_order(graph: Digraph, order: [Size]) -> Bool {
  every end in 1..order.size + 1 { ends_with_tree(graph, order[..end]) }
}

spec fn ends_with_tree(graph: Digraph, order: [Size]) -> Bool {
  any first in 0..order.size { is_tree(graph, order, first) }
}

// The nodes from first on make a tree whose root is the last.
spec fn is_tree(graph: Digraph, order: [Size], first: Int) -> Bool {
  0 <= first < order.size
    and is_cut(graph, order, first)
    and every i in first..order.size - 1 { has_later_parent(graph, order, i) }
}

// No edge leads from before the cut to after it.
spec fn is_cut(graph: Digraph, order: [Size], cut: Int) -> Bool {
  0 <= cut <= order.size and every i in 0..cut {
    every j in cut..order.size { not graph.joins(order[i], order[j]) }
  }
}

spec fn has_later_parent(graph: Digraph, order: [Size], i: Int) -> Bool {
  0 <= i and any j in i + 1..order.size { graph.joins(order[j], order[i]) }
}

// No edge inside a component leads out of these nodes.
spec fn is_closed(graph: Digraph, labels: [Int], nodes: [Size]) -> Bool {
  labels.size == graph.node_count and every arc in graph.edges {
    if nodes.has(arc.from) and labels[arc.from] == labels[arc.to] { nodes.has(arc.to) }
  }
}

spec fn Components.is_idle(self) -> Bool {
  every is_seen in @is_seen { not is_seen }
}

// Each node that's been seen is either finished or being visited, and just once. The edges that
// have been tried lead only to such nodes, or out of the component.
spec fn is_searched(
  graph: Digraph,
  labels: [Int],
  is_seen: [Bool],
  order: [Size],
  visits: [Visit],
) -> Bool {
  labels.size == graph.node_count
    and is_seen.size == graph.node_count
    and (every node in order { node < graph.node_count and is_seen[node] })
    and (every visit in visits {
      visit.node < graph.node_count
        and is_seen[visit.node]
        and not order.has(visit.node)
        and graph.first_edge(visit.node) <= visit.next_edge <= graph.end_edge(visit.node)
    })
    and order.all_distinct(node => node)
    and visits.all_distinct(visit => visit.node)
    and (every node in 0..graph.node_count {
      if is_seen[node] {
        order.has(node) or any visit in visits { visit.node == node }
      }
    })
    and (every arc in graph.edges {
      if order.has(arc.from) and labels[arc.from] == labels[arc.to] { is_seen[arc.to] }
    })
    and every visit in visits {
      every edge, arc in graph.edges {
        if arc.from == visit.node
            and edge < visit.next_edge
            and labels[arc.from] == labels[arc.to] {
          is_seen[arc.to]
        }
      }
    }
}

// Each visit was entered from the one below it, and would make a tree once those above it finish.
spec fn is_nested(graph: Digraph, order: [Size], visits: [Visit]) -> Bool {
  (every visit in visits {
    is_cut(graph, order, visit.finished)
      and every i in 0..visit.finished { not graph.joins(order[i], visit.node) }
  })
    and (every k in 1..visits.size { graph.joins(visits[k - 1].node, visits[k].node) })
    and (every above in 0..visits.size {
      every k in 0..above { visits[k].finished <= visits[above].finished }
    })
    and every k, visit in visits {
      every i in visit.finished..order.size {
        has_later_parent(graph, order, i)
          or any above in k..visits.size { graph.joins(visits[above].node, order[i]) }
      }
    }
}

proof fn entering(graph: Digraph, order: [Size], visits: [Visit], visit: Visit) {
  require is_nested(graph, order, visits), visit.finished == order.size
  require visits.size == 0 or graph.joins(visits[visits.size - 1].node, visit.node)
  require every node in order { not graph.joins(node, visit.node) }
  claim is_nested(graph, order, visits + [visit])
}

proof fn trying_an_edge(graph: Digraph, order: [Size], visits: [Visit], visit: Visit, next: Visit) {
  require is_nested(graph, order, visits + [visit])
  require next.node == visit.node, next.finished == visit.finished
  claim is_nested(graph, order, visits + [next])
}

proof fn finishing(graph: Digraph, order: [Size], visits: [Visit], visit: Visit) {
  require is_nested(graph, order, visits + [visit]), is_finish_order(graph, order)
  claim is_nested(graph, order + [visit.node], visits)
  claim is_finish_order(graph, order + [visit.node])

  longer = order + [visit.node]

  // The new tree is all that has been finished since this node was entered.
  prove is_tree(graph, longer, visit.finished)
  prove ends_with_tree(graph, longer)
}

spec fn tried_edges(graph: Digraph, visit: Visit) -> Int {
  visit.next_edge + visit.node - graph.weight_before(visit.node)
}
