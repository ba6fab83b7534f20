// How the weights of nodes add up.

part of digraph

pub proof fn first_edges_ascend(graph: Digraph, node: Int) {
  claim if 0 <= node < graph.node_count { graph.first_edges[node] <= graph.first_edges[node + 1] }
}

// A number that parts the edges of lesser nodes from those of greater ones is in this node's range.
pub proof fn edges_end_at(graph: Digraph, node: Size, next_edge: Int) {
  require node < graph.node_count, 0 <= next_edge <= graph.edges.size
  require every edge, arc in graph.edges {
    if edge < next_edge { arc.from <= node } else { arc.from >= node }
  }

  claim graph.first_edge(node) <= next_edge <= graph.end_edge(node)
}

proof fn weights_add_up(graph: Digraph, end: Int) {
  require 0 <= end <= graph.node_count
  decreases end
  claim range_list(0, end).sum(node => graph.weight(node)) <= graph.weight_before(end)

  if end > 0 { weights_add_up(graph, end - 1) }
}

pub proof fn weight_is_within_size(graph: Digraph, is_counted: fn(Int) -> Bool) {
  claim 0 <= graph.weight_where(is_counted) <= graph.size()

  weights_add_up(graph, graph.node_count)
}

pub proof fn one_less_weighs_less(
  graph: Digraph,
  fewer: fn(Int) -> Bool,
  more: fn(Int) -> Bool,
  taken: Int,
) {
  require 0 <= taken < graph.node_count, more(taken)
  require every node in 0..graph.node_count { fewer(node) == (more(node) and node != taken) }
  claim graph.weight_where(fewer) == graph.weight_where(more) - graph.weight(taken)

  sum_differs_at(
    range_list(0, graph.node_count),
    taken,
    node => if fewer(node) { graph.weight(node) } else { 0 },
    node => if more(node) { graph.weight(node) } else { 0 },
  )
}

pub proof fn distinct_nodes_fit(graph: Digraph, nodes: [Size]) {
  require nodes.all_distinct(node => node), every node in nodes { node < graph.node_count }
  decreases nodes.size
  claim nodes.size <= nodes.sum(node => graph.weight(node)) <= graph.size()
  claim nodes.sum(node => graph.weight(node)) == graph.weight_where(node => nodes.has(node))

  weight_is_within_size(graph, node => nodes.has(node))
  if nodes.last() is some(last) {
    rest = nodes[..nodes.size - 1]
    distinct_nodes_fit(graph, rest)
    one_less_weighs_less(graph, node => rest.has(node), node => nodes.has(node), last)
  }
}

// Each of the other nodes has a weight of at least one, so these nodes' edges fit as well.
pub proof fn their_edges_fit(graph: Digraph, nodes: [Size]) {
  require nodes.all_distinct(node => node), every node in nodes { node < graph.node_count }
  decreases graph.node_count - nodes.size
  claim nodes.sum(node => graph.weight(node)) - nodes.size <= graph.edges.size

  distinct_nodes_fit(graph, nodes)
  pigeonhole_in_range(nodes, node => node, 0, graph.node_count)
  all = range_list(0, graph.node_count)
  if all.first_where(node => not nodes.any(each => each == node)) is some(other) {
    more = nodes + [Size(other)]
    their_edges_fit(graph, more)
  } else {
    pigeonhole_in_range(all, node => nodes.find_where(each => each == node) else 0, 0, nodes.size)
  }
}

pub proof fn loop_is_short(graph: Digraph, cycle: [Size]) {
  require graph.is_loop(cycle)
  claim cycle.size <= graph.node_count

  pigeonhole_in_range(cycle, edge => graph.source(edge), 0, graph.node_count)
}
