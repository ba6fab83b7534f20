// Johnson's search for the simple cycles of a numbered graph. Each node in turn is the start, and a
// depth-first walk through greater nodes finds the cycles that begin there. The walk keeps its own
// stack, so it can pause after any cycle, and a long path can't overflow the call stack.

part proofs/johnson

import ./blocks { Blocks }
import ./components { Components }
import ./digraph { Digraph }

pub type Johnson {
  pub readonly graph: Digraph,
  // The search is over when this reaches the number of nodes.
  start: Size,
  // The edges that lead from the start to the node being explored, which is called the tip.
  path: List<Size>,
  // Whether one of those edges leads to a node.
  is_on_path: List<Bool>,
  // The next of the tip's edges to try.
  next_edge: Size,
  // How many of the path's first edges have been part of a cycle since they were taken.
  fruitful_edges: Size,
  blocks: Blocks,
  // The components of the graph without the nodes that are less than the start.
  components: Components,
  // The moves that the walk has made, for the tests of the bound on work.
  steps: Int = 0,
}
  claim @start <= @graph.node_count and @fruitful_edges <= @path.size
  claim is_path(@graph, @start, @path) and marks_path(@graph, @path, @is_on_path)
  claim is_next_edge(@graph, tip_of(@graph, @start, @path), @next_edge)
  claim @blocks.fits(@graph) and @components.fits(@graph)
  claim keeps_cycles(@graph, @components, @start) and @components.are_connected(@graph)
  claim every node in 0..@start { @components.is_alone(node) }
  claim @blocks_only_dead_ends() and @tried_only_dead_ends()

pub fn Johnson.new(take graph: Digraph) -> Johnson {
  claim identical(result.graph, graph)
  claim every cycle: List<Size> { not result.has_passed(cycle) }

  is_on_path = List.filled(graph.node_count, false)
  blocks = Blocks.new(graph)
  components = Components.new(graph)
  Johnson {
    graph,
    start: 0,
    path: [],
    is_on_path,
    next_edge: 0,
    fruitful_edges: 0,
    blocks,
    components,
  }
}

// Returns the edges of the next cycle, or none if there are no more. The cycles come in dictionary
// order of their edges' numbers.
pub fn Johnson.next(edit self) -> List<Size>? {
  claim identical(@graph, old @graph)

  // The search passes one new cycle, and returns it. It returns none only if it has passed them
  // all.
  claim if result is some(cycle) { @graph.is_cycle(cycle) and not (old self).has_passed(cycle) }
  claim every cycle: List<Size> {
    if @graph.is_cycle(cycle) {
      @has_passed(cycle) == ((old self).has_passed(cycle) or result == cycle)
    }
  }

  claim if result is none {
    every cycle: List<Size> {
      if @graph.is_cycle(cycle) { @has_passed(cycle) }
    }
  }

  // What it returns comes before every cycle that's left.
  claim if result is some(found) { @comes_before_the_rest(found) }

  while @start < @graph.node_count {
    decreases (
      @graph.node_count - @start,
      @fruitful_edges,
      @free_count(),
      @path.size,
      @graph.edges.size - @next_edge,
    )
    invariant passes_no_cycle(old self, self)

    @steps += 1
    if @next_edge < @graph.end_edge(@tip()) {
      target = @graph.edges[@next_edge].to
      if target == @start { return @close_cycle() }
      if @can_enter(target) { @advance() } else { @skip_edge() }
    } else if @path.is_empty() {
      @move_start()
    } else {
      @retreat()
    }
  }

  none
}

fn Johnson.tip(self) -> Size {
  if @path.last() is some(edge) { @graph.edges[edge].to } else { @start }
}

fn Johnson.can_enter(self, node: Size) -> Bool {
  proved require node < @graph.node_count

  node > @start
    and @components.are_together(@start, node)
    and not @is_on_path[node]
    and not @blocks.has(node)
}

// Returns the cycle that the next edge completes, and moves past that edge.
fn Johnson.close_cycle(edit self) -> List<Size> {
  proved require @has_edge_left() and @graph.target(@next_edge) == @start
  claim identical(@graph, old @graph)
  claim @graph.is_cycle(result) and not (old self).has_passed(result)
  claim every cycle: List<Size> {
    if @graph.is_cycle(cycle) {
      @has_passed(cycle) == ((old self).has_passed(cycle) or result == cycle)
    }
  }

  claim @comes_before_the_rest(result)

  cycle = @path + [@next_edge]
  @fruitful_edges = @path.size
  @next_edge += 1
  prove every other: List<Size> {
    if @graph.is_cycle(other) and not @has_passed(other) { is_earlier(cycle, other) }
  } by {
    prove not other.is_prefix_of(@path)
    is_after(other, @path, cycle[@path.size])
  }

  cycle
}

// Follows the next edge.
fn Johnson.advance(edit self) {
  proved require @has_edge_left()
  proved require @graph.target(@next_edge) != @start and not @is_dead_end(@graph.target(@next_edge))
  claim passes_no_cycle(old self, self)
  claim @free_count() < (old self).free_count()

  node = @graph.edges[@next_edge].to
  @path.push(@next_edge)
  @is_on_path[node] = true
  @next_edge = @graph.first_edge(node)
  proof one_less_is_free(old self, self, node)
}

// Moves past an edge that no cycle takes from this path.
fn Johnson.skip_edge(edit self) {
  proved require @has_edge_left() and @is_dead_end(@graph.target(@next_edge))
  claim passes_no_cycle(old self, self)

  prove every cycle: List<Size> {
    if @graph.is_cycle(cycle) { not (@path + [@next_edge]).is_prefix_of(cycle) }
  } by {
    no_cycle_through_dead_end(self, cycle)
  }

  @next_edge += 1
}

// Steps back from a tip whose edges have all been tried.
fn Johnson.retreat(edit self) {
  proved require not @path.is_empty() and not @has_edge_left()
  claim passes_no_cycle(old self, self)
  claim @fruitful_edges < old @fruitful_edges or @free_count() == (old self).free_count()

  edge = @path.pop() else panic("the start has no edge to step back along")
  node = @graph.edges[edge].to
  @is_on_path[node] = false
  @next_edge = edge + 1
  if @fruitful_edges > @path.size {
    // This node has a way back to the start, and so do those that were blocked behind it.
    @fruitful_edges = @path.size
    @blocks.free_behind(@graph, node)
  } else {
    @blocks.block(@graph, node)
  }
}

// Moves on from a start whose edges have all been tried. The next start's edges follow its own, so
// next_edge is already right.
fn Johnson.move_start(edit self) {
  proved require @start < @graph.node_count and @path.is_empty() and not @has_edge_left()
  claim passes_no_cycle(old self, self)

  @blocks.clear(@graph)
  @components.remove(@graph, @start)
  @start += 1
}

// Whether a cycle comes before the place that the search has reached, in dictionary order.
pub spec fn Johnson.has_passed(self, cycle: [Size]) -> Bool { is_before(cycle, @path, @next_edge) }

pub spec fn Johnson.comes_before_the_rest(self, found: [Size]) -> Bool {
  every cycle: List<Size> {
    if @graph.is_cycle(cycle) and not @has_passed(cycle) { is_earlier(found, cycle) }
  }
}

// Dictionary order: where the lists first differ, a has the lesser item.
pub spec fn is_earlier(a: [Size], b: [Size]) -> Bool {
  any i in 0..min(a.size, b.size) { a[..i] == b[..i] and a[i] < b[i] }
}

// Whether a list comes before `front + [last]` in dictionary order, and isn't just a prefix of it.
spec fn is_before(list: [Size], front: [Size], last: Int) -> Bool {
  decreases front.size
  claim if front.is_prefix_of(list) and list.size > front.size {
    result == (list[front.size] < last)
  }

  (front.is_prefix_of(list) and list.size > front.size and list[front.size] < last)
    or (front.size > 0 and is_before(list, front[..front.size - 1], front[front.size - 1]))
}
