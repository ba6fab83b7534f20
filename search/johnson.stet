// Johnson's search for the simple cycles of a numbered graph. Each node in turn is the start, and a
// depth-first walk through greater nodes finds the cycles that begin there.

part proofs/johnson, proofs/work

import ./blocks { Blocks }
import ./components { Components }
import ./digraph { Digraph }
import ./paths { is_next_edge, is_path, tip_of }
import ./proofs/region { Region }
import ./walk { Retreat, Walk, can_cross }

pub type Johnson {
  pub readonly graph: Digraph,
  // Only the nodes before this one are starts.
  pub readonly end_start: Size,
  // The search is over when its start reaches end_start.
  pub readonly walk: Walk,
  blocks: Blocks,
  // The components of the graph without the nodes that are less than the start.
  pub readonly components: Components,
  // The moves that the walk has made, for the bound on work.
  steps: Int = 0,
}
  claim @walk.fits(@graph) and @walk.start <= @end_start <= @graph.node_count
  claim @blocks.fits(@graph) and @components.fits(@graph)
  claim keeps_cycles(@graph, @components, @walk.start) and @components.are_connected(@graph)
  claim every node in 0..@walk.start { @components.is_alone(node) }
  claim @blocks_only_dead_ends() and @tried_only_dead_ends()
  claim @blocks_only_off_path() and @has_way_back()

pub fn Johnson.new(take graph: Digraph, end_start: Size) -> Johnson {
  proved require end_start <= graph.node_count
  claim identical(result.graph, graph) and result.end_start == end_start
  claim every cycle: List<Size> { not result.walk.has_passed(cycle) }

  (walk, blocks, components) = (Walk.new(graph), Blocks.new(graph), Components.new(graph))
  Johnson { graph, end_start, walk, blocks, components }
}

// Returns the edges of the next cycle, or none if there are no more. The cycles come in dictionary
// order of their edges' numbers. It also returns none if it gets to the start stop_at, and a later
// call can carry on from there.
pub fn Johnson.next(edit self, stop_at: Size = Size.largest()) -> List<Size>? {
  claim identical(@graph, old @graph) and @end_start == old @end_start
  claim old @walk.start <= @walk.start <= max(old @walk.start, stop_at)

  // proofs/work.stet says why the work is linear.
  claim @steps_taken() - (old self).steps_taken() <= 24 * @graph.size()
  claim if result is some(cycle) { cycle.size <= @graph.node_count + 1 }

  // The search passes one new cycle, and returns it. It returns none only if it has passed all
  // those that begin at its starts.
  claim if result is some(cycle) { @graph.is_cycle(cycle) and not (old @walk).has_passed(cycle) }
  claim if result is some(cycle) {
    @graph.source(cycle[0]) == @walk.start and @walk.start < min(@end_start, stop_at)
  }

  claim every cycle: List<Size> {
    if @graph.is_cycle(cycle) {
      @walk.has_passed(cycle) == ((old @walk).has_passed(cycle) or result == cycle)
    }
  }

  claim if result is none {
    every cycle: List<Size> {
      if @graph.is_cycle(cycle) and @graph.source(cycle[0]) < min(@end_start, stop_at) {
        @walk.has_passed(cycle)
      }
    }
  }

  // What it returns comes before every cycle that's left.
  claim if result is some(found) { @walk.comes_before_the_rest(@graph, found) }

  proof work_is_linear(self)
  end = min(@end_start, stop_at)
  while @walk.start < end {
    decreases @work_left()
    invariant @work_left() >= 0
    invariant passes_no_cycle(old self, self)
      and old @walk.start <= @walk.start <= max(old @walk.start, stop_at)
    invariant @steps_taken() + @work_left() <= (old self).steps_taken() + (old self).work_left()

    proof path_is_short(self)
    spec before = self
    @steps += 1
    proof same_credit(before, self)
    if @walk.next_edge < @graph.end_edge(@walk.tip(@graph)) {
      target = @graph.edges[@walk.next_edge].to
      if target == @walk.start { return @walk.close_cycle(@graph) }
      if @can_enter(target) { @advance() } else { @skip_edge() }
    } else if @walk.path.is_empty() {
      @move_start()
    } else {
      @retreat()
    }

    proof work_is_linear(self)
  }

  proof paths.earlier_starts_are_passed(@graph, @walk.start, @walk.path, @walk.next_edge)
  none
}

// Passes over the rest of this start's cycles, without looking for them.
pub fn Johnson.skip_start(edit self) {
  proved require @walk.start < @end_start
  claim identical(@graph, old @graph)
    and @end_start == old @end_start
    and @walk.start == old @walk.start + 1
  claim every cycle: List<Size> {
    if @graph.is_cycle(cycle) {
      @walk.has_passed(cycle)
        == ((old @walk).has_passed(cycle) or @graph.source(cycle[0]) == old @walk.start)
    }
  }

  claim @steps_taken() - (old self).steps_taken() <= 23 * @graph.size()

  proof path_is_short(self)
  @walk.finish_start(@graph, edit @steps)
  @blocks.clear(@graph)

  // Moving the start costs no more than the work that was left, which is linear.
  proof work_is_linear(self)
  @move_start()
  proof work_is_linear(self)
}

fn Johnson.can_enter(self, node: Size) -> Bool {
  proved require @walk.start < @end_start and node < @graph.node_count

  can_cross(@components, @walk.start, @walk.is_on_path, node) and not @blocks.has(node)
}

// Follows the next edge.
fn Johnson.advance(edit self) {
  proved require @walk.has_edge_left(@graph)
  proved require @graph.target(@walk.next_edge) != @walk.start
    and not @is_dead_end(@graph.target(@walk.next_edge))
  claim passes_no_cycle(old self, self)
  claim @work_left() < (old self).work_left()
  claim @steps_taken() + @work_left() < (old self).steps_taken() + (old self).work_left()

  _ = @walk.advance(@graph)
  prove @walk.path[..@walk.fruitful_edges] == (old @walk.path)[..@walk.fruitful_edges]
  proof same_credit(old self, self)
}

// Moves past an edge that no cycle takes from this path.
fn Johnson.skip_edge(edit self) {
  proved require @walk.has_edge_left(@graph) and @is_dead_end(@graph.target(@walk.next_edge))
  claim passes_no_cycle(old self, self)
  claim @work_left() < (old self).work_left()
  claim @steps_taken() + @work_left() < (old self).steps_taken() + (old self).work_left()

  proof if @walk.path.is_empty() { none_is_blocked(self) }
  prove every cycle: List<Size> {
    if @graph.is_cycle(cycle) { not (@walk.path + [@walk.next_edge]).is_prefix_of(cycle) }
  } by {
    no_cycle_through_dead_end(self, cycle)
  }

  @walk.skip_edge()
}

// Steps back from a tip whose edges have all been tried.
fn Johnson.retreat(edit self) {
  proved require not @walk.path.is_empty() and not @walk.has_edge_left(@graph)
  claim passes_no_cycle(old self, self)
  claim @work_left() < (old self).work_left()
  claim @steps_taken() + @work_left() < (old self).steps_taken() + (old self).work_left()

  Retreat { node, was_fruitful } = @walk.retreat(@graph)
  proof digraph.edges_end_at(@graph, node, old @walk.next_edge)
  prove old @walk.next_edge == @graph.end_edge(node)
    and old @walk.path == @walk.path + [@walk.next_edge - 1]
  prove progress(@graph, @walk.path, @walk.next_edge)
    == progress(@graph, old @walk.path, old @walk.next_edge) + 1 - @graph.weight(node)
  if was_fruitful {
    // This node has a way back to the start, and so do those that were blocked behind it.
    @blocks.free_behind(@graph, node)
    proof way_back_grows(old self, @walk.path, node)
    proof freeing_spends_credit(old self, self, node)
    prove (old self).may_split()
  } else {
    @blocks.block(@graph, node)
    prove @walk.path[..@walk.fruitful_edges] == (old @walk.path)[..@walk.fruitful_edges]
    proof credit_falls(old self, self, node)

    // With no path, no node is blocked. So this can't have been a step back to the start.
    proof if @walk.path.is_empty() { none_is_blocked(self) }
    prove not @walk.path.is_empty() and @may_split() == (old self).may_split()
  }
}

// Moves on from a start whose edges have all been tried.
fn Johnson.move_start(edit self) {
  proved require @walk.start < @end_start
    and @walk.path.is_empty()
    and not @walk.has_edge_left(@graph)
  claim passes_no_cycle(old self, self)
  claim @work_left() < (old self).work_left()
  claim @steps_taken() + @work_left() < (old self).steps_taken() + (old self).work_left()

  proof none_is_blocked(self)
  proof if not @may_split() { start_is_alone(self) }
  @blocks.clear(@graph)
  @components.remove(@graph, @walk.start)
  @walk.move_start()

  // No node was blocked, so clearing the blocks adds no credit.
  proof same_credit(old self, self)
}

// The passes that the loops of the walk, its blocks and its components have made. A new loop has to
// count its own, or the bound on work won't cover it.
pub fn Johnson.steps_taken(self) -> i128 { i128(@steps) + @blocks.steps + @components.steps }

// How many items its lists hold.
pub spec fn Johnson.item_count(self) -> Int {
  claim result <= 4 * @graph.edges.size + 8 * @graph.node_count + 2

  proof path_is_short(self)

  Johnson { graph, end_start: _, walk: place, blocks, components: parts, steps: _ } = self
  graph.item_count() + place.item_count() + blocks.item_count() + parts.item_count()
}
