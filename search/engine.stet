// Picks the search that suits a limit. Both give their cycles in the same order.
import ./digraph { Digraph }
import ./johnson { Johnson }
import ./limited { Limited }

pub type Engine = unlimited(Johnson) | limited(Limited)

// Starts a search for the cycles within the limit whose least node is before end_start. No cycle
// has more edges than the graph has nodes, so a limit that large gets Johnson's search.
pub fn Engine.new(take graph: Digraph, end_start: Size, max_edges: Size) -> Engine {
  // This is a plain require for the same reason as those of Digraph.new.
  require end_start <= graph.node_count

  if max_edges >= graph.node_count {
    :unlimited(Johnson.new(graph, end_start))
  } else {
    :limited(Limited.new(graph, end_start, max_edges))
  }
}

pub fn Engine.next(edit self) -> List<Size>? {
  match edit self {
    :unlimited(search) => search.next()
    :limited(search) => search.next()
  }
}

pub spec fn Engine.graph(self) -> Digraph {
  match self {
    :unlimited(search) => search.graph
    :limited(search) => search.graph
  }
}

// Whether this is one of the cycles that it has yet to return.
pub spec fn Engine.has_left(self, cycle: [Size]) -> Bool {
  match self {
    :unlimited(search) => search.graph.is_cycle(cycle) and not search.has_passed(cycle)
    :limited(search) => search.has_left(cycle)
  }
}

pub spec fn Engine.steps_taken(self) -> Int {
  match self {
    :unlimited(search) => search.steps_taken()
    :limited(search) => search.steps_taken()
  }
}

// How many items its lists hold.
pub spec fn Engine.item_count(self) -> Int {
  match self {
    :unlimited(search) => search.item_count()
    :limited(search) => search.item_count()
  }
}
