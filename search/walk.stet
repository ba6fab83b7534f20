// Where a depth-first walk is, and the moves that it can make. Both searches walk this way, and
// differ only in how they tell which edges are worth following. The walk keeps its own stack, so it
// can pause after any cycle, and a long path can't overflow the call stack.
import ./components { Components }
import ./digraph { Digraph }
import ./paths { is_after, is_before, is_earlier, is_next_edge, is_path, marks_path, tip_of }

pub type Walk {
  // Each node in turn is the start, and the walk looks for the cycles whose least node that is.
  pub readonly start: Size,
  // The edges that lead from the start to the node being explored, which is called the tip.
  pub readonly path: List<Size>,
  // Whether one of those edges leads to a node.
  pub readonly is_on_path: List<Bool>,
  // The next of the tip's edges to try.
  pub readonly next_edge: Size,
  // How many of the path's first edges have been part of a cycle since they were taken.
  pub readonly fruitful_edges: Size,
}

// The node that a walk stepped back from, and whether it had led to a cycle.
pub data Retreat { node: Size, was_fruitful: Bool }

pub fn Walk.new(graph: Digraph) -> Walk {
  is_on_path = List.filled(graph.node_count, false)
  Walk { start: 0, path: [], is_on_path, next_edge: 0, fruitful_edges: 0 }
}

pub fn Walk.tip(self, graph: Digraph) -> Size {
  proved require @fits(graph)

  if @path.last() is some(edge) { graph.edges[edge].to } else { @start }
}

// Follows the next edge, and returns the new tip.
pub fn Walk.advance(edit self, graph: Digraph) -> Size {
  proved require @fits(graph) and @has_edge_left(graph)

  node = graph.edges[@next_edge].to
  @path.push(@next_edge)
  @is_on_path[node] = true
  @next_edge = graph.first_edge(node)
  node
}

// Moves past the next edge without following it.
pub fn Walk.skip_edge(edit self) { @next_edge += 1 }

// Returns the cycle that the next edge completes, and moves past that edge.
pub fn Walk.close_cycle(edit self, graph: Digraph) -> List<Size> {
  proved require @fits(graph) and @has_edge_left(graph) and graph.target(@next_edge) == @start
  claim result == @path + [old @next_edge] and graph.is_cycle(result)

  // That's the only cycle that it passes, and comes before all those that are left.
  claim not (old self).has_passed(result) and @comes_before_the_rest(graph, result)
  claim every cycle: List<Size> {
    if graph.is_cycle(cycle) {
      @has_passed(cycle) == ((old self).has_passed(cycle) or result == cycle)
    }
  }

  // `@path + [@next_edge]` would copy the path, and then move it to make room.
  var cycle = List<Size>()
  cycle.reserve(@path.size + 1)
  cycle.extend(@path)
  cycle.push(@next_edge)
  @fruitful_edges = @path.size
  @next_edge += 1
  prove every other: List<Size> {
    if graph.is_cycle(other) and not @has_passed(other) { is_earlier(cycle, other) }
  } by {
    is_after(other, @path, cycle[@path.size])
  }

  cycle
}

// Steps back from a tip whose edges have all been tried.
pub fn Walk.retreat(edit self, graph: Digraph) -> Retreat {
  proved require @fits(graph) and not @path.is_empty()

  edge = @path.pop() else panic("the start has no edge to step back along")
  node = graph.edges[edge].to
  @is_on_path[node] = false
  @next_edge = edge + 1
  was_fruitful = @fruitful_edges > @path.size
  if was_fruitful { @fruitful_edges = @path.size }
  Retreat { node, was_fruitful }
}

// Leaves the walk as if it had tried all of the start's edges, in a step for each edge of the path.
pub fn Walk.finish_start(edit self, graph: Digraph, edit steps: Int) {
  proved require @fits(graph) and @start < graph.node_count
  claim @fits(graph) and @start == old @start and @path.is_empty() and not @has_edge_left(graph)
  claim steps == old steps + (old @path).size
  claim every cycle: List<Size> {
    if graph.is_cycle(cycle) {
      @has_passed(cycle) == ((old self).has_passed(cycle) or graph.source(cycle[0]) == @start)
    }
  }

  proof paths.earlier_starts_are_passed(graph, @start, @path, @next_edge)
  proof paths.later_starts_are_left(graph, @start, @path, @next_edge)
  @set_marks(graph, 0, false, edit steps)
  @path.clear()
  @fruitful_edges = 0
  @next_edge = graph.end_edge(@start)
}

// Moves on from a start whose edges have all been tried. The next start's edges follow its own, so
// next_edge is already right.
pub fn Walk.move_start(edit self) { @start += 1 }

// Marks or unmarks the path's nodes beyond its first few edges, in a step for each. A caller that
// unmarks them has to mark them again before the next move.
pub fn Walk.set_marks(edit self, graph: Digraph, depth: Size, to: Bool, edit steps: Int) {
  proved require @is_on_path.size == graph.node_count and depth <= @path.size
  proved require every edge in @path { edge < graph.edges.size }
  claim identical(self, Walk { ..old self, is_on_path: @is_on_path })
  claim @is_on_path.size == graph.node_count and steps == old steps + @path.size - depth
  claim every node, is_marked in @is_on_path {
    is_marked
      == if (any edge in @path[depth..] { graph.target(edge) == node }) {
        to
      } else {
        (old @is_on_path)[node]
      }
  }

  for edge in @path[depth..] {
    steps += 1
    @is_on_path[graph.edges[edge].to] = to
  }
}

// Whether a cycle that begins at the start, and follows the path, could go on through this node.
pub fn can_cross(components: Components, start: Size, is_on_path: [Bool], node: Size) -> Bool {
  proved require is_on_path.size == components.reversed.node_count
  proved require start < is_on_path.size and node < is_on_path.size

  components.can_visit(start, node) and not is_on_path[node]
}

// What can_cross returns, as a claim can say it of any number.
pub spec fn is_open(components: Components, start: Int, is_on_path: [Bool], node: Int) -> Bool {
  node > start
    and components.label(node) == components.label(start)
    and is_on_path.get(node) == false
}

// Whether this is a walk of this graph.
pub spec fn Walk.fits(self, graph: Digraph) -> Bool {
  @fruitful_edges <= @path.size
    and is_path(graph, @start, @path)
    and marks_path(graph, @path, @is_on_path)
    and is_next_edge(graph, tip_of(graph, @start, @path), @next_edge)
}

pub spec fn Walk.has_edge_left(self, graph: Digraph) -> Bool {
  graph.source(@next_edge) == tip_of(graph, @start, @path)
}

// Whether a cycle comes before the place that the walk has reached, in dictionary order.
pub spec fn Walk.has_passed(self, cycle: [Size]) -> Bool { is_before(cycle, @path, @next_edge) }

pub spec fn Walk.comes_before_the_rest(self, graph: Digraph, found: [Size]) -> Bool {
  every cycle: List<Size> {
    if graph.is_cycle(cycle) and not @has_passed(cycle) { is_earlier(found, cycle) }
  }
}

// How many items its lists hold.
pub spec fn Walk.item_count(self) -> Int {
  Walk { start: _, path, is_on_path, next_edge: _, fruitful_edges: _ } = self
  path.size + is_on_path.size
}
