// The search for cycles of at most some number of edges. It walks as Johnson's does, and finds them
// in the same order. But his blocking doesn't work with a limit, since a node that was too far out
// along one path may be near enough along the next.
//
// So this walk follows an edge only if the start is near enough beyond it, by a way that avoids the
// path. Every edge that it follows then leads to a cycle. Between two cycles, it steps back at most
// max_edges times, passes over any starts that have none, and steps forward at most max_edges
// times. Each of those moves measures the distances at most once.
import ./components { Components }
import ./digraph { Digraph }
import ./distances { Distances, can_cross }
import ./paths { is_before }

pub type Limited {
  pub readonly graph: Digraph,
  pub readonly max_edges: Size,
  // Only the nodes before this one are starts.
  pub readonly end_start: Size,
  // The search is over when this reaches end_start.
  start: Size,
  // The edges that lead from the start to the node being explored, which is called the tip.
  path: List<Size>,
  // Whether one of those edges leads to a node.
  is_on_path: List<Bool>,
  // The next of the tip's edges to try.
  next_edge: Size,
  // These are of the whole graph. Splitting them after each start would take a pass over a whole
  // component, where a small limit needs only the nodes nearby.
  components: Components,
  distances: Distances,
  // The path's size when the distances were measured, or none if the walk has stepped back from
  // there.
  measured_at: Size?,
  // The passes that its loops have made, for the bound on work.
  steps: Int = 0,
}

pub fn Limited.new(take graph: Digraph, end_start: Size, max_edges: Size) -> Limited {
  is_on_path = List.filled(graph.node_count, false)
  components = Components.new(graph)
  distances = Distances.new(graph.node_count)
  Limited {
    graph,
    max_edges,
    end_start,
    start: 0,
    path: [],
    is_on_path,
    next_edge: 0,
    components,
    distances,
    measured_at: none,
  }
}

// Returns the edges of the next cycle, or none if there are no more. The cycles come in dictionary
// order of their edges' numbers.
pub fn Limited.next(edit self) -> List<Size>? {
  while @start < @end_start {
    @steps += 1
    if @find_edge() {
      if @graph.edges[@next_edge].to == @start { return @close_cycle() }
      @advance()
    } else if @path.is_empty() {
      @move_start()
    } else {
      @retreat()
    }
  }

  none
}

fn Limited.tip(self) -> Size {
  if @path.last() is some(edge) { @graph.edges[edge].to } else { @start }
}

// How many more edges a cycle may take after the next one.
fn Limited.room(self) -> Int { @max_edges - @path.size - 1 }

// Moves on to the first of the tip's edges that leads to a cycle, and returns whether there is one.
fn Limited.find_edge(edit self) -> Bool {
  end = @graph.end_edge(@tip())
  while @next_edge < end {
    @steps += 1
    if @leads_to_cycle(@graph.edges[@next_edge].to) { return true }
    @next_edge += 1
  }

  false
}

// Whether a cycle can go from the tip to this node, and still be short enough.
fn Limited.leads_to_cycle(edit self, node: Size) -> Bool {
  if node == @start { return @room() >= 0 }
  if not can_cross(@components, @start, @is_on_path, node) { return false }
  if not @distances_decide(node) {
    @distances.measure(@components, @start, @is_on_path, @room())
    @measured_at = @path.size
  }

  @seems_near(node)
}

fn Limited.seems_near(self, node: Size) -> Bool {
  @distances.of(node) is some(distance) and distance <= @room()
}

// Whether the last measurement still tells if this node is near enough. A longer path only makes
// the ways back longer, so a node that was too far still is. And the way back from a node that's no
// further than the tip can't cross the path's newer nodes, which are all at least that far. Without
// this, one long cycle would take a measurement for each of its edges.
fn Limited.distances_decide(self, node: Size) -> Bool {
  measured_at = @measured_at else return false
  measured_at == @path.size or not @seems_near(node) or @distances.is_no_further(node, @tip())
}

// Returns the cycle that the next edge completes, and moves past that edge.
fn Limited.close_cycle(edit self) -> List<Size> {
  cycle = @path + [@next_edge]
  @next_edge += 1
  cycle
}

// Follows the next edge.
fn Limited.advance(edit self) {
  node = @graph.edges[@next_edge].to
  @path.push(@next_edge)
  @is_on_path[node] = true
  @next_edge = @graph.first_edge(node)
}

// Steps back from a tip whose edges have all been tried.
fn Limited.retreat(edit self) {
  edge = @path.pop() else panic("the start has no edge to step back along")
  @is_on_path[@graph.edges[edge].to] = false
  @next_edge = edge + 1
  if @measured_at == @path.size + 1 { @measured_at = none }
}

// Moves on from a start whose edges have all been tried. The next start's edges follow its own, so
// next_edge is already right.
fn Limited.move_start(edit self) {
  @start += 1
  @measured_at = none
}

// Whether this is one of the cycles that the search is for.
pub spec fn Limited.wants(self, cycle: [Size]) -> Bool {
  @graph.is_cycle(cycle) and cycle.size <= @max_edges and @graph.source(cycle[0]) < @end_start
}

// Whether it's one of those, and the search has yet to return it.
pub spec fn Limited.has_left(self, cycle: [Size]) -> Bool {
  @wants(cycle) and not is_before(cycle, @path, @next_edge)
}

// The passes that the loops of the walk and its distances have made. A new loop has to count its
// own, or the bound on work won't cover it.
pub spec fn Limited.steps_taken(self) -> Int { @steps + @distances.steps }

// How many items its lists hold.
pub spec fn Limited.item_count(self) -> Int {
  Limited {
    graph,
    max_edges: _,
    end_start: _,
    start: _,
    path,
    is_on_path,
    next_edge: _,
    components: parts,
    distances: measured,
    measured_at: _,
    steps: _,
  } = self

  graph.item_count() + path.size + is_on_path.size + parts.item_count() + measured.item_count()
}
