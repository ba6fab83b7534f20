// Lists cycles in groups, each of which has those through one node or edge that no earlier group
// had. A cycle begins at its group's node or edge, and a group is in dictionary order.
//
// An engine already does that for nodes. To do it for edges, this puts a new node in the middle of
// each edge, and numbers those first. The engine's bounds on work then hold for edges too.
import ./digraph { Arc, Digraph }
import ./engine { Engine }

pub type Groups {
  engine: Engine,
  // If the groups are by edge, the edge that each of the new nodes is in the middle of.
  edge_order: List<Size>?,
}

// There's a group for each of the first few nodes.
pub fn Groups.by_node(take graph: Digraph, count: Size, max_edges: Size) -> Groups {
  require count <= graph.node_count

  Groups { engine: Engine.new(graph, count, max_edges), edge_order: none }
}

// There's a group for each edge that has a key, in ascending order of those.
pub fn Groups.by_edge(graph: Digraph, keys: [Size?], max_edges: Size) -> Groups {
  require keys.size == graph.edges.size

  var order: List<Size> = List.filled_by(keys.size, edge => edge)
  order.sort_by_int(edge => keys[edge] else Int.max_value())
  count = order.partition_point(edge => keys[edge] is not none)

  // Halving doubles each cycle. A limit that leaves none out has to stay as cheap as no limit.
  max_halves = if max_edges < graph.node_count { 2 * max_edges } else { Size.largest() }
  Groups { engine: Engine.new(halved(graph, order), count, max_halves), edge_order: order }
}

// Returns the edges of the next cycle, or none if there are no more.
pub fn Groups.next(edit self) -> List<Size>? {
  cycle = try @engine.next()
  order = @edge_order else return cycle
  List.filled_by(cycle.size / 2, i => order.get(cycle[2 * i]) else panic("a cycle begins mid-edge"))
}

// The graph with a node in the middle of each edge. Those come first, in this order, and so do the
// halves that leave them. The graph's own nodes follow, and then the halves that leave those.
fn halved(graph: Digraph, order: [Size]) -> Digraph {
  count = order.size
  var middles: List<Size> = List.filled(count, 0)
  for middle, edge in order { middles[edge] = middle }

  from_middles = List.filled_by(count, middle => {
    Arc { from: middle, to: count + graph.edges[order[middle]].to }
  })

  to_middles = List.filled_by(count, edge => {
    Arc { from: count + graph.edges[edge].from, to: middles[edge] }
  })

  Digraph.new(count + graph.node_count, from_middles + to_middles)
}

pub spec fn Groups.graph(self) -> Digraph { @engine.graph() }

pub spec fn Groups.has_left(self, cycle: [Size]) -> Bool { @engine.has_left(cycle) }

pub spec fn Groups.steps_taken(self) -> Int { @engine.steps_taken() }

// How many items its lists hold.
pub spec fn Groups.item_count(self) -> Int {
  Groups { engine: search, edge_order } = self
  search.item_count() + (edge_order?.size else 0)
}
