// Picks the search that suits a limit. Both give their cycles in the same order.
import ./digraph { Digraph }
import ./johnson { Johnson }
import ./limited { Limited }
import ./paths { is_earlier }

pub type Engine = unlimited(Johnson) | limited(Limited)

// Starts a search for the cycles within the limit whose least node is before end_start. No cycle
// has more edges than the graph has nodes, so a limit that large gets Johnson's search.
pub fn Engine.new(take graph: Digraph, end_start: Size, max_edges: Size) -> Engine {
  // This is a plain require for the same reason as those of Digraph.new.
  require end_start <= graph.node_count

  claim identical(result.graph(), graph) and result.end_start() == end_start
  claim result.limit() == if max_edges < graph.node_count { max_edges } else { none }
  claim every cycle: List<Size> {
    result.has_left(cycle)
      == (graph.is_cycle(cycle) and graph.source(cycle[0]) < end_start and cycle.size <= max_edges)
  }

  prove every cycle: List<Size> {
    if graph.is_cycle(cycle) { cycle.size <= graph.node_count }
  } by {
    digraph.loop_is_short(graph, cycle)
  }

  if max_edges >= graph.node_count {
    :unlimited(Johnson.new(graph, end_start))
  } else {
    :limited(Limited.new(graph, end_start, max_edges))
  }
}

// Returns the next cycle, unless its least node is stop_at or later.
pub fn Engine.next(edit self, stop_at: Size = Size.largest()) -> List<Size>? {
  claim identical(@graph(), (old self).graph())
  claim @end_start() == (old self).end_start() and @limit() == (old self).limit()
  claim (old self).start() <= @start() <= max((old self).start(), stop_at)
  claim if result is some(found) { @graph().source(found[0]) == @start() and @start() < stop_at }

  // It returns the first of the cycles that were left, and leaves all the others.
  claim if result is some(found) {
    (old self).has_left(found) and every cycle: List<Size> {
      if @has_left(cycle) { is_earlier(found, cycle) }
    }
  }

  claim every cycle: List<Size> {
    @has_left(cycle) == ((old self).has_left(cycle) and result != cycle)
  }

  claim if result is none {
    every cycle: List<Size> {
      if @has_left(cycle) { @graph().source(cycle[0]) >= stop_at }
    }
  }

  claim if @limit() is none {
    @steps_taken() - (old self).steps_taken() <= 24 * @graph().size()
  }

  claim if @limit() is some(limit) {
    @steps_taken() - (old self).steps_taken()
      <= 3 * @graph().size() * (2 * limit + @start() - (old self).start())
  }

  match edit self {
    :unlimited(search) => search.next(stop_at)
    :limited(search) => search.next(stop_at)
  }
}

// Passes over the rest of this start's cycles, without looking for them.
pub fn Engine.skip_start(edit self) {
  proved require @start() < @end_start()
  claim identical(@graph(), (old self).graph()) and @start() == (old self).start() + 1
  claim @end_start() == (old self).end_start() and @limit() == (old self).limit()
  claim every cycle: List<Size> {
    @has_left(cycle)
      == ((old self).has_left(cycle) and @graph().source(cycle[0]) != (old self).start())
  }

  claim @steps_taken() - (old self).steps_taken()
    <= (if @limit() is none { 23 } else { 1 }) * @graph().size()

  match edit self {
    :unlimited(search) => search.skip_start()
    :limited(search) => search.skip_start()
  }
}

// How many edges are near enough to the start to matter to its cycles.
pub fn Engine.edges_in_reach(self, edit steps: Int) -> Size {
  proved require @start() < @end_start()
  claim result <= @graph().edges.size and 0 <= steps - old steps <= @graph().size()

  match self {
    :unlimited(search) =>
      search.components.edges_in_reach(search.walk.start, Size.largest(), edit steps)
    :limited(search) =>
      search.components.edges_in_reach(search.walk.start, search.max_edges, edit steps)
  }
}

pub spec fn Engine.graph(self) -> Digraph {
  match self {
    :unlimited(search) => search.graph
    :limited(search) => search.graph
  }
}

// The limit, unless it's too large to leave out any cycle.
pub spec fn Engine.limit(self) -> Size? {
  if self is :limited(search) { search.max_edges } else { none }
}

pub fn Engine.start(self) -> Size {
  match self {
    :unlimited(search) => search.walk.start
    :limited(search) => search.walk.start
  }
}

pub spec fn Engine.end_start(self) -> Int {
  match self {
    :unlimited(search) => search.end_start
    :limited(search) => search.end_start
  }
}

// Whether this is one of the cycles that it has yet to return.
pub spec fn Engine.has_left(self, cycle: [Size]) -> Bool {
  @graph().is_cycle(cycle) and @graph().source(cycle[0]) < @end_start() and match self {
    :unlimited(search) => not search.walk.has_passed(cycle)
    :limited(search) => search.has_left(cycle)
  }
}

pub fn Engine.steps_taken(self) -> i128 {
  match self {
    :unlimited(search) => search.steps_taken()
    :limited(search) => search.steps_taken()
  }
}

// How many items its lists hold.
pub spec fn Engine.item_count(self) -> Int {
  claim result <= 4 * @graph().edges.size + 8 * @graph().node_count + 2

  match self {
    :unlimited(search) => search.item_count()
    :limited(search) => search.item_count()
  }
}
