// Johnson's search for the simple cycles of a numbered graph. Each node in turn is the start, and a
// depth-first walk through greater nodes finds the cycles that begin there. The walk keeps its own
// stack, so it can pause after any cycle, and a long path can't overflow the call stack.

part proofs/johnson, proofs/work

import ./blocks { Blocks }
import ./components { Components }
import ./digraph { Digraph }
import ./paths {
  closed_by, is_after, is_before, is_earlier, is_next_edge, is_path, marks_path, tip_of,
}

pub type Johnson {
  pub readonly graph: Digraph,
  // Only the nodes before this one are starts.
  pub readonly end_start: Size,
  // The search is over when this reaches end_start.
  pub readonly start: Size,
  // The edges that lead from the start to the node being explored, which is called the tip.
  path: List<Size>,
  // Whether one of those edges leads to a node.
  is_on_path: List<Bool>,
  // The next of the tip's edges to try.
  next_edge: Size,
  // How many of the path's first edges have been part of a cycle since they were taken.
  fruitful_edges: Size,
  blocks: Blocks,
  // The components of the graph without the nodes that are less than the start.
  pub readonly components: Components,
  // The moves that the walk has made, for the bound on work.
  steps: Int = 0,
}
  claim @start <= @end_start <= @graph.node_count and @fruitful_edges <= @path.size
  claim is_path(@graph, @start, @path) and marks_path(@graph, @path, @is_on_path)
  claim is_next_edge(@graph, tip_of(@graph, @start, @path), @next_edge)
  claim @blocks.fits(@graph) and @components.fits(@graph)
  claim keeps_cycles(@graph, @components, @start) and @components.are_connected(@graph)
  claim every node in 0..@start { @components.is_alone(node) }
  claim @blocks_only_dead_ends() and @tried_only_dead_ends()
  claim @blocks_only_off_path() and @has_way_back()

pub fn Johnson.new(take graph: Digraph, end_start: Size) -> Johnson {
  proved require end_start <= graph.node_count
  claim identical(result.graph, graph) and result.end_start == end_start
  claim every cycle: List<Size> { not result.has_passed(cycle) }

  is_on_path = List.filled(graph.node_count, false)
  blocks = Blocks.new(graph)
  components = Components.new(graph)
  Johnson {
    graph,
    end_start,
    start: 0,
    path: [],
    is_on_path,
    next_edge: 0,
    fruitful_edges: 0,
    blocks,
    components,
  }
}

// Returns the edges of the next cycle, or none if there are no more. The cycles come in dictionary
// order of their edges' numbers. It also returns none if it gets to the start stop_at, and a later
// call can carry on from there.
pub fn Johnson.next(edit self, stop_at: Size = Size.largest()) -> List<Size>? {
  claim identical(@graph, old @graph) and @end_start == old @end_start
  claim old @start <= @start <= max(old @start, stop_at)

  // proofs/work.stet says why the work is linear.
  claim @steps_taken() - (old self).steps_taken() <= 24 * @graph.size()
  claim if result is some(cycle) { cycle.size <= @graph.node_count + 1 }

  // The search passes one new cycle, and returns it. It returns none only if it has passed all
  // those that begin at its starts.
  claim if result is some(cycle) { @graph.is_cycle(cycle) and not (old self).has_passed(cycle) }
  claim if result is some(cycle) {
    @graph.source(cycle[0]) == @start and @start < min(@end_start, stop_at)
  }

  claim every cycle: List<Size> {
    if @graph.is_cycle(cycle) {
      @has_passed(cycle) == ((old self).has_passed(cycle) or result == cycle)
    }
  }

  claim if result is none {
    every cycle: List<Size> {
      if @graph.is_cycle(cycle) and @graph.source(cycle[0]) < min(@end_start, stop_at) {
        @has_passed(cycle)
      }
    }
  }

  // What it returns comes before every cycle that's left.
  claim if result is some(found) { @comes_before_the_rest(found) }

  proof work_is_linear(self)
  end = min(@end_start, stop_at)
  while @start < end {
    decreases @work_left()
    invariant @work_left() >= 0
    invariant passes_no_cycle(old self, self) and old @start <= @start <= max(old @start, stop_at)
    invariant @steps_taken() + @work_left() <= (old self).steps_taken() + (old self).work_left()

    proof path_is_short(self)
    spec before = self
    @steps += 1
    proof same_credit(before, self)
    if @next_edge < @graph.end_edge(@tip()) {
      target = @graph.edges[@next_edge].to
      if target == @start { return @close_cycle() }
      if @can_enter(target) { @advance() } else { @skip_edge() }
    } else if @path.is_empty() {
      @move_start()
    } else {
      @retreat()
    }

    proof work_is_linear(self)
  }

  proof paths.earlier_starts_are_passed(@graph, @start, @path, @next_edge)
  none
}

// Passes over the rest of this start's cycles, without looking for them.
pub fn Johnson.skip_start(edit self) {
  proved require @start < @end_start
  claim identical(@graph, old @graph) and @end_start == old @end_start and @start == old @start + 1
  claim every cycle: List<Size> {
    if @graph.is_cycle(cycle) {
      @has_passed(cycle) == ((old self).has_passed(cycle) or @graph.source(cycle[0]) == old @start)
    }
  }

  claim @steps_taken() - (old self).steps_taken() <= 23 * @graph.size()

  proof path_is_short(self)
  proof paths.earlier_starts_are_passed(@graph, @start, @path, @next_edge)
  proof paths.later_starts_are_left(@graph, @start, @path, @next_edge)

  // This leaves the walk as if it had tried all of the start's edges.
  paths.clear_path(@graph, edit @path, edit @is_on_path, edit @steps)
  @fruitful_edges = 0
  @next_edge = @graph.end_edge(@start)
  @blocks.clear(@graph)
  proof work_is_linear(self)
  @move_start()
  proof work_is_linear(self)
}

fn Johnson.tip(self) -> Size {
  if @path.last() is some(edge) { @graph.edges[edge].to } else { @start }
}

fn Johnson.can_enter(self, node: Size) -> Bool {
  proved require node < @graph.node_count

  node > @start
    and @components.are_together(@start, node)
    and not @is_on_path[node]
    and not @blocks.has(node)
}

// Returns the cycle that the next edge completes, and moves past that edge.
fn Johnson.close_cycle(edit self) -> List<Size> {
  proved require @has_edge_left() and @graph.target(@next_edge) == @start
  claim identical(@graph, old @graph)
  claim @graph.is_cycle(result) and not (old self).has_passed(result)
  claim every cycle: List<Size> {
    if @graph.is_cycle(cycle) {
      @has_passed(cycle) == ((old self).has_passed(cycle) or result == cycle)
    }
  }

  claim @comes_before_the_rest(result)
  claim result.size == @path.size + 1 and @graph.source(result[0]) == @start
  claim @steps_taken() == (old self).steps_taken()

  cycle = closed_by(@path, @next_edge)
  @fruitful_edges = @path.size
  @next_edge += 1
  prove every other: List<Size> {
    if @graph.is_cycle(other) and not @has_passed(other) { is_earlier(cycle, other) }
  } by {
    is_after(other, @path, cycle[@path.size])
  }

  cycle
}

// Follows the next edge.
fn Johnson.advance(edit self) {
  proved require @has_edge_left()
  proved require @graph.target(@next_edge) != @start and not @is_dead_end(@graph.target(@next_edge))
  claim passes_no_cycle(old self, self)
  claim @work_left() < (old self).work_left()
  claim @steps_taken() + @work_left() < (old self).steps_taken() + (old self).work_left()

  node = @graph.edges[@next_edge].to
  @path.push(@next_edge)
  @is_on_path[node] = true
  @next_edge = @graph.first_edge(node)
  prove @path[..@fruitful_edges] == (old @path)[..@fruitful_edges]
  proof same_credit(old self, self)
}

// Moves past an edge that no cycle takes from this path.
fn Johnson.skip_edge(edit self) {
  proved require @has_edge_left() and @is_dead_end(@graph.target(@next_edge))
  claim passes_no_cycle(old self, self)
  claim @work_left() < (old self).work_left()
  claim @steps_taken() + @work_left() < (old self).steps_taken() + (old self).work_left()

  proof if @path.is_empty() { none_is_blocked(self) }
  prove every cycle: List<Size> {
    if @graph.is_cycle(cycle) { not (@path + [@next_edge]).is_prefix_of(cycle) }
  } by {
    no_cycle_through_dead_end(self, cycle)
  }

  @next_edge += 1
}

// Steps back from a tip whose edges have all been tried.
fn Johnson.retreat(edit self) {
  proved require not @path.is_empty() and not @has_edge_left()
  claim passes_no_cycle(old self, self)
  claim @work_left() < (old self).work_left()
  claim @steps_taken() + @work_left() < (old self).steps_taken() + (old self).work_left()

  edge = @path.pop() else panic("the start has no edge to step back along")
  node = @graph.edges[edge].to
  @is_on_path[node] = false
  @next_edge = edge + 1
  proof digraph.edges_end_at(@graph, node, old @next_edge)
  prove old @next_edge == @graph.end_edge(node) and old @path == @path + [edge]
  prove progress(@graph, @path, @next_edge)
    == progress(@graph, old @path, old @next_edge) + 1 - @graph.weight(node)
  if @fruitful_edges > @path.size {
    // This node has a way back to the start, and so do those that were blocked behind it.
    @fruitful_edges = @path.size
    @blocks.free_behind(@graph, node)
    proof way_back_grows(old self, @path, node)
    proof freeing_spends_credit(old self, self, node)
    prove (old self).may_split()
  } else {
    @blocks.block(@graph, node)
    prove @path[..@fruitful_edges] == (old @path)[..@fruitful_edges]
    proof credit_falls(old self, self, node)

    // With no path, no node is blocked. So this can't have been a step back to the start.
    proof if @path.is_empty() { none_is_blocked(self) }
    prove not @path.is_empty() and @may_split() == (old self).may_split()
  }
}

// Moves on from a start whose edges have all been tried. The next start's edges follow its own, so
// next_edge is already right.
fn Johnson.move_start(edit self) {
  proved require @start < @end_start and @path.is_empty() and not @has_edge_left()
  claim passes_no_cycle(old self, self)
  claim @work_left() < (old self).work_left()
  claim @steps_taken() + @work_left() < (old self).steps_taken() + (old self).work_left()

  proof none_is_blocked(self)
  proof if not @may_split() { start_is_alone(self) }
  @blocks.clear(@graph)
  @components.remove(@graph, @start)
  @start += 1

  // No node was blocked, so clearing the blocks adds no credit.
  proof same_credit(old self, self)
}

// The passes that the loops of the walk, its blocks and its components have made. A new loop has to
// count its own, or the bound on work won't cover it.
pub fn Johnson.steps_taken(self) -> i128 { i128(@steps) + @blocks.steps + @components.steps }

// How many items its lists hold.
pub spec fn Johnson.item_count(self) -> Int {
  claim result <= 4 * @graph.edges.size + 8 * @graph.node_count + 2

  proof path_is_short(self)

  Johnson {
    graph,
    end_start: _,
    start: _,
    path,
    is_on_path,
    next_edge: _,
    fruitful_edges: _,
    blocks,
    components: parts,
    steps: _,
  } = self

  graph.item_count() + path.size + is_on_path.size + blocks.item_count() + parts.item_count()
}

// Whether a cycle comes before the place that the search has reached, in dictionary order.
pub spec fn Johnson.has_passed(self, cycle: [Size]) -> Bool { is_before(cycle, @path, @next_edge) }

pub spec fn Johnson.comes_before_the_rest(self, found: [Size]) -> Bool {
  every cycle: List<Size> {
    if @graph.is_cycle(cycle) and not @has_passed(cycle) { is_earlier(found, cycle) }
  }
}
