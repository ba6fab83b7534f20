// The code in search/ knows only graphs of numbers. This numbers the caller's nodes and edges to
// start a search, and turns each cycle that it finds back into the caller's edges.

part of cycles

// Each node has a group.
fn search_among<Node: Ordered + Key + Copy, Label: Copy>(
  take edges: List<Edge<Node, Label>>,
  nodes: [Node],
  max_edges: Size,
) -> Search<Node, Label> {
  claim if are_nodes_for(old edges, nodes) {
    result.is_start_of(old edges, nodes, max_edges, :anything)
  }

  Numbered { graph, positions, .. } = numbered(edges, nodes)
  count = graph.node_count
  search = Search.new(edges, positions, Groups.by_node(graph, count, max_edges), :anything)
  proof if are_nodes_for(old edges, nodes) { all_are_left(search, nodes, max_edges) }
  search
}

// Each chosen node has a group. They're numbered first, so a cycle's least number is that of its
// least chosen node.
fn search_through_nodes<Node: Ordered + Key + Copy, Label: Copy>(
  take edges: List<Edge<Node, Label>>,
  nodes: [Node],
  chosen: List<Node>,
  max_edges: Size,
) -> Search<Node, Label> {
  claim if are_nodes_for(old edges, nodes) {
    result.is_start_of(old edges, nodes, max_edges, :nodes(chosen))
  }

  is_chosen = Set.of(chosen)
  starts = nodes.filter(node => is_chosen.has(node))
  others = nodes.filter(node => not is_chosen.has(node))
  proof if is_ascending(nodes) { chosen_come_first(nodes, chosen, starts, others) }
  prove starts.size + others.size == nodes.size
  reordered = starts + others
  Numbered { graph, positions, has_edge, unpacked } = numbered(edges, reordered)
  count = has_edge[..starts.size].count(is_left => is_left)
  prove count == has_edge[..starts.size].count_of(true)
  groups = Groups.by_node(graph, count, max_edges)
  proof if is_ascending(nodes) {
    chosen_nodes_rank(edges, chosen, reordered, starts.size, unpacked, positions, groups)
  }

  search = Search.new(edges, positions, groups, :nodes(chosen))
  proof if are_nodes_for(old edges, nodes) { all_are_left(search, nodes, max_edges) }
  search
}

// Each chosen edge has a group, and those are in order of position.
fn search_through_edges<Node: Ordered + Key + Copy, Label: Copy>(
  take edges: List<Edge<Node, Label>>,
  nodes: [Node],
  chosen: List<Size>,
  max_edges: Size,
) -> Search<Node, Label> {
  claim if are_nodes_for(old edges, nodes) {
    result.is_start_of(old edges, nodes, max_edges, :edges(chosen))
  }

  is_chosen = Set.of(chosen)
  Numbered { graph, positions, .. } = numbered(edges, nodes)
  keys: List<Size?> = positions.map(at => if is_chosen.has(at) { at } else { none })
  prove every number, at in positions {
    keys[number] == if chosen.has(at) { at } else { none }
  }

  search = Search.new(edges, positions, Groups.by_edge(graph, keys, max_edges), :edges(chosen))
  proof if are_nodes_for(old edges, nodes) { all_are_left(search, nodes, max_edges) }
  search
}

fn Search.new(
  take edges: List<Edge<Node, Label>>,
  take positions: List<Size>,
  take groups: Groups,
  through: Through<Node>,
) -> Search<Node, Label> {
  Search {
    edges: proof_only(old edges),
    kept: picked(edges, positions),
    positions,
    groups,
    through: proof_only(through),
    has_choice: through is not :anything,
  }
}

// The nodes that the filter keeps, in ascending order.
fn kept_nodes<Node: Ordered + Key + Copy, Label, E>(
  edges: [Edge<Node, Label>],
  keep: fn(Node) -> Bool fails E,
) -> List<Node> fails E {
  claim if succeeds { are_nodes_for(edges, result) }

  // Every node of an edge is offered to the filter, so a node is missing only if it was rejected.
  claim if succeeds {
    every edge in edges { result.has(edge.from) == keep(edge.from) }
  }

  claim if succeeds {
    edges.count(edge => joins(result, edge))
      == edges.count(edge => keep(edge.from) and keep(edge.to))
  }

  nodes = sorted_nodes(edges).filter(keep)
  prove every edge in edges { joins(nodes, edge) == (keep(edge.from) and keep(edge.to)) }
  nodes
}

// Every node that an edge names, once each, in ascending order.
fn sorted_nodes<Node: Ordered + Key + Copy, Label>(edges: [Edge<Node, Label>]) -> List<Node> {
  claim is_ascending(result) and result.size <= 2 * edges.size
  claim every edge in edges { result.has(edge.from) and result.has(edge.to) }

  var nodes = Set<Node>()
  for at, edge in edges {
    invariant every done in edges[..at] { nodes.has(done.from) and nodes.has(done.to) }

    nodes.add(edge.from)
    nodes.add(edge.to)
  }

  nodes.keys().sorted()
}

// Returns the edges at these positions, and drops the others. It moves them, since a node or a
// label may be costly to copy.
fn picked<Node, Label>(
  take edges: List<Edge<Node, Label>>,
  positions: [Size],
) -> List<Edge<Node, Label>> {
  claim result.size == positions.size
  claim every i, at in positions {
    at < (old edges).size and identical(result[i], (old edges)[at])
  }

  var left = List<Edge<Node, Label>?>()
  left.reserve_exact(edges.size)
  for at, edge in take edges {
    invariant left.size == at and every i, slot in left { identical(slot, (old edges)[i]) }

    left.push(edge)
  }

  var kept = List<Edge<Node, Label>>()
  kept.reserve_exact(positions.size)
  for done, at in positions {
    invariant left.size == (old edges).size and kept.size == done
    invariant every i, slot in left { slot is none or identical(slot, (old edges)[i]) }
    invariant every i, edge in kept {
      positions[i] < left.size and identical(edge, (old edges)[positions[i]])
    }

    edit slot = left.get(at) else panic("each position has an edge")
    kept.push(slot.take() else panic("no position is repeated"))
  }

  kept
}

data Numbered {
  graph: Digraph,
  // Where each of its edges is in the caller's list.
  positions: List<Size>,
  // Which of the nodes that were given are in it.
  has_edge: List<Bool>,
  // The graph with all of those nodes.
  unpacked: ProofOnly<Digraph>,
}

// Returns the graph of the edges between these nodes, which are numbered as they come. A node that
// has no such edge is left out, so that it costs the search nothing.
fn numbered<Node: Ordered + Key + Copy, Label>(
  edges: [Edge<Node, Label>],
  nodes: [Node],
) -> Numbered {
  claim result.graph.is_packing_of(result.unpacked, result.has_edge)
  claim result.unpacked.node_count == nodes.size
  claim result.graph.edges.size == edges.count(edge => joins(nodes, edge))
  claim result.positions.size == result.graph.edges.size
  claim every number, at in result.positions {
    at < edges.size and stands_for(nodes, result.unpacked.edges[number], edges[at])
  }

  claim every at, edge in edges { result.positions.has(at) == joins(nodes, edge) }
  claim if are_distinct(nodes) { is_numbering(edges, result.positions, result.graph) }

  links = links_between(edges, nodes)
  whole = Digraph.new(nodes.size, links.map(link => link.arc))
  positions = links.map(link => link.position)
  spec unpacked = whole
  Packed { graph, has_edge } = whole.packed()
  Numbered { graph, positions, has_edge, unpacked: proof_only(unpacked) }
}

// One of the caller's edges, with its nodes replaced by their numbers.
data Link { position: Size, arc: Arc }

// Returns the edges that join two of these nodes, which are numbered as they come. The result is in
// order of source, and then of position.
fn links_between<Node: Ordered + Key + Copy, Label>(
  edges: [Edge<Node, Label>],
  nodes: [Node],
) -> List<Link> {
  claim are_links(edges, nodes, result, edges.size)
  claim result.size == edges.count(edge => joins(nodes, edge))
  claim every j in 0..result.size {
    every i in 0..j {
      result[i].arc.from < result[j].arc.from
        or (result[i].arc.from == result[j].arc.from and result[i].position < result[j].position)
    }
  }

  var numbers = Map<Node, Size>()
  for number, node in nodes {
    invariant every key, known in numbers { known < number and nodes[known] == key }
    invariant every done in nodes[..number] { numbers.has(done) }

    numbers[node] = number
  }

  var links = List<Link>()
  for position, edge in edges {
    invariant are_links(edges, nodes, links, position)
    invariant links.size == edges[..position].count(each => joins(nodes, each))
    invariant every j in 0..links.size {
      every i in 0..j { links[i].position < links[j].position }
    }

    if numbers.get(edge.from) is some(from) and numbers.get(edge.to) is some(to) {
      links.push(Link { position, arc: Arc { from, to } })
    }
  }

  links.sort_by_int(link => link.arc.from)
  links
}

// Returns the caller's cycle for one of the numbered graph.
fn Search.cycle_of(self, numbers: [Size]) -> Cycle<Node, Label> {
  claim if @is_valid() {
    identical(result.edges, result.positions.map(at => @edges[at]))
  }

  claim if @is_valid() and @is_in_a_group(numbers) {
    @is_candidate(result.positions) and @numbers_for(result.positions) == numbers
  }

  var positions =
    numbers.map(number => @positions.get(number) else panic("each edge has a position"))
  var edges = numbers.map(number => @kept.get(number) else panic("each edge was kept"))
  spec reading = positions
  least = if @has_choice { least_source(edges) } else { 0 }
  if least > 0 {
    positions.rotate_left(least)
    edges.rotate_left(least)
  }

  proof if @is_valid() and @is_in_a_group(numbers) {
    numbers_are_reading(self, numbers, reading)
    reading_has_cycle(self, numbers, reading, least)
  }

  Cycle { edges, positions }
}

// Where the edge that leaves the least node is.
fn least_source<Node: Ordered, Label>(edges: [Edge<Node, Label>]) -> Size {
  claim result == 0 or result < edges.size
  claim every edge in edges { edges[result].from <= edge.from }

  var least: Size = 0
  for at, edge in edges {
    if edge.from < edges[least].from { least = at }
  }

  least
}
