// The search for cycles of at most some number of edges. It walks as Johnson's does, and finds them
// in the same order. But his blocking doesn't work with a limit, since a node that was too far out
// along one path may be near enough along the next.
//
// So this walk measures how far each node is from the start, by a way that avoids the path, and
// passes over those that are too far. A measurement stays true enough for that as the path grows,
// though more and more nodes that seem near turn out not to be. The walk just tries those,
// remembers its dead ends, and measures again when its schedule says that it has wasted enough
// work.
//
// That's quick, but has no bound of its own. So once a wait has taken a few passes for each edge of
// the limit, the walk turns careful, and measures before every move. Every edge that it follows
// then leads to a cycle. So it steps back at most max_edges times, passes over any starts that have
// none, and steps forward at most max_edges times.

part proofs/limited, proofs/hopeless

import ./components { Components }
import ./dead_ends { DeadEnds }
import ./digraph { Digraph }
import ./distances { Distances }
import ./paths { is_earlier, is_path, marks_path, tip_of }
import ./proofs/region { Region }
import ./schedule { Schedule, glance_steps }
import ./walk { Retreat, Walk, can_cross, is_open }

pub type Limited {
  pub readonly graph: Digraph,
  pub readonly max_edges: Size,
  // Only the nodes before this one are starts.
  pub readonly end_start: Size,
  // The search is over when its start reaches end_start.
  pub readonly walk: Walk,
  dead_ends: DeadEnds,
  // These are of the whole graph. Splitting them after each start would take a pass over a whole
  // component, where a small limit needs only the nodes nearby.
  pub readonly components: Components,
  distances: Distances,
  // How many of the path's edges the distances avoid, or none if the walk has stepped back past
  // one.
  measured_at: Size?,
  schedule: Schedule,
  // The passes that its loops have made, for the bound on work.
  steps: Int = 0,
}
  claim @walk.start <= @end_start <= @graph.node_count and @max_edges <= @graph.node_count
  claim @walk.fits(@graph)
  claim @dead_ends.item_count() == @graph.node_count
  claim @walk.path.is_empty() or @walk.path.size < @max_edges
  claim @components.fits(@graph) and @distances.fits(@graph.node_count)
  claim every cycle: List<Size> {
    if @graph.is_cycle(cycle) { @components.keeps_whole(@graph, cycle) }
  }
  claim if @measured_at is some(size) { @was_measured_at(size) }
  claim @dead_ends_are_hopeless() and @tried_only_hopeless()

pub fn Limited.new(take graph: Digraph, end_start: Size, max_edges: Size) -> Limited {
  proved require end_start <= graph.node_count and max_edges <= graph.node_count
  claim identical(result.graph, graph)
    and result.end_start == end_start
    and result.max_edges == max_edges
  claim every cycle: List<Size> { result.has_left(cycle) == result.wants(cycle) }

  walk = Walk.new(graph)
  components = Components.new(graph)
  dead_ends = DeadEnds.new(graph.node_count)
  distances = Distances.new(graph.node_count)
  Limited {
    graph,
    max_edges,
    end_start,
    walk,
    dead_ends,
    components,
    distances,
    measured_at: none,
    schedule: Schedule.new(),
  }
}

// Returns the edges of the next cycle, or none if there are no more. The cycles come in dictionary
// order of their edges' numbers. It also returns none if it gets to the start stop_at, and a later
// call can carry on from there.
//
// A real search seldom turns careful, so a test passes max_haste to make it do so sooner.
pub fn Limited.next(
  edit self,
  stop_at: Size = Size.largest(),
  max_haste: Size = Size.largest(),
) -> List<Size>? {
  claim @has_same_task(old self)
  claim if result is some(cycle) {
    @graph.source(cycle[0]) == @walk.start and @walk.start < stop_at
  }

  // It returns the first of the cycles that were left, and leaves all the others.
  claim if result is some(cycle) { (old self).has_left(cycle) and @comes_before_the_rest(cycle) }
  claim every cycle: List<Size> {
    @has_left(cycle) == ((old self).has_left(cycle) and result != cycle)
  }

  claim if result is none {
    every cycle: List<Size> {
      if @has_left(cycle) { @graph.source(cycle[0]) >= stop_at }
    }
  }

  // Its work is that of two careful moves for each edge of the limit, and one for each start that
  // it's done with, and half as much again in haste.
  claim old @walk.start <= @walk.start <= max(old @walk.start, stop_at)
  claim @steps_taken() - (old self).steps_taken()
    <= 3 * @graph.size() * (2 * @max_edges + @walk.start - old @walk.start)

  // The careful moves since the last hasty one, and whether any of them was a step forward.
  spec var moves = 0
  spec var has_advanced = false

  // A wait may take this many steps in haste for each careful move that it may need.
  haste = min(@graph.edges.size, max_haste)
  var haste_until = @steps_taken() + 2 * i128(@max_edges) * haste
  end = min(@end_start, stop_at)
  while @walk.start < end {
    decreases (
      @end_start - @walk.start,
      max(haste_until + 1 - @steps_taken(), 0),
      @moves_left(has_advanced),
    )
    invariant passes_no_cycle(old self, self)
      and old @walk.start <= @walk.start <= max(old @walk.start, stop_at)
    invariant if has_advanced { @is_on_a_cycle() and @steps_taken() > haste_until }
    invariant 0 <= moves
      and moves + @moves_left(has_advanced) <= 2 * @max_edges + @walk.start - old @walk.start
    invariant haste_until
      == (old self).steps_taken() + haste * (2 * @max_edges + @walk.start - old @walk.start)
    invariant @steps_taken()
      <= haste_until + 2 * max(@max_edges - 1, 0) + (2 * @graph.size() + 1) * moves

    is_careful = @steps_taken() > haste_until
    spec moves = if is_careful { moves + 1 } else { 1 }
    @steps += 1
    if is_careful { _ = @measure(@walk.path.size, max_steps: none) }
    if @find_edge() {
      node = @graph.edges[@walk.next_edge].to
      if node == @walk.start {
        proof haste_fits(self, haste, @walk.start - old @walk.start, moves)
        @schedule.note_cycle()
        return @walk.close_cycle(@graph)
      }

      if is_careful or not @schedule.is_due(@graph.weight_of(node), @walk.path.size) {
        @advance()
        spec has_advanced = is_careful
      } else {
        @measure_on_schedule()
      }
    } else if @walk.path.is_empty() {
      @move_start()
      haste_until += haste
    } else {
      proof no_cycle_is_left_here(self)
      @retreat()
    }
  }

  proof haste_fits(self, haste, @walk.start - old @walk.start, moves)
  proof paths.earlier_starts_are_passed(@graph, @walk.start, @walk.path, @walk.next_edge)
  none
}

// Passes over the rest of this start's cycles, without looking for them.
pub fn Limited.skip_start(edit self) {
  proved require @walk.start < @end_start
  claim @has_same_task(old self) and @walk.start == old @walk.start + 1
  claim every cycle: List<Size> {
    @has_left(cycle) == ((old self).has_left(cycle) and @graph.source(cycle[0]) != old @walk.start)
  }

  claim @steps_taken() - (old self).steps_taken() <= @graph.size()

  @walk.finish_start(@graph, edit @steps)
  @dead_ends.clear()
  @measured_at = none
  @move_start()
}

// How many more edges a cycle may take after the next one.
fn Limited.room(self) -> Int { @max_edges - @walk.path.size - 1 }

// Moves on to the first of the tip's edges that may lead to a cycle, and returns whether there is
// one. It's inline since this loop is nearly all the work at a hub.
inline fn Limited.find_edge(edit self) -> Bool {
  proved require @walk.start < @end_start
  claim passes_no_cycle(old self, self)
    and @walk.start == old @walk.start
    and @walk.path == old @walk.path
  claim @measured_at == old @measured_at and identical(@distances, old @distances)
  claim result == @walk.has_edge_left(@graph)
  claim if result { not @is_ruled_out(@graph.target(@walk.next_edge)) }
  claim 0 <= @steps_taken() - (old self).steps_taken() <= @graph.edges.size

  end = @graph.end_edge(@walk.tip(@graph))
  while @walk.next_edge < end {
    // The prover can find these, but slowly, and each user's release would wait for it.
    invariant identical(self, Limited {
      ..old self,
      walk: @walk,
      dead_ends: @dead_ends,
      steps: @steps,
    })

    invariant @walk.start == old @walk.start and @walk.path == old @walk.path
    invariant passes_no_cycle(old self, self)
    invariant 0 <= @steps - old @steps == @walk.next_edge - old @walk.next_edge

    @steps += 1
    match @prospect_of(@graph.edges[@walk.next_edge].to) {
      :may_lead_to_cycle => return true
      :over_limit => @dead_ends.meet_limit()
      :hopeless => {}
    }

    prove every cycle: List<Size> {
      if @wants(cycle) { not (@walk.path + [@walk.next_edge]).is_prefix_of(cycle) }
    } by {
      no_cycle_takes_edge(self, cycle)
    }

    @walk.skip_edge()
  }

  false
}

// A node that's over the limit leads to no cycle from this path, but might from a shorter one.
type Prospect = may_lead_to_cycle | over_limit | hopeless

// Whether a cycle can go from the tip to this node and still be short enough, as far as it knows.
fn Limited.prospect_of(self, node: Size) -> Prospect {
  proved require @walk.start < @end_start and node < @graph.node_count
  claim match result {
    :may_lead_to_cycle => not @is_ruled_out(node)
    :over_limit => Outlook { ..@outlook(), has_met_limit: true }.is_hopeless(node, @walk.path.size)
    :hopeless => @outlook().is_hopeless(node, @walk.path.size)
  }

  if node == @walk.start {
    return if @room() >= 0 { :may_lead_to_cycle } else { :hopeless }
  }

  if not can_cross(@components, @walk.start, @walk.is_on_path, node) { return :hopeless }
  if @dead_ends.has(node, @walk.path.size) {
    proof if @dead_ends.failed_at(node) is some(size) { stays_hopeless(@outlook(), node, size) }
    return :hopeless
  }

  if @room() < 1 or @is_beyond(node, @room()) {
    proof if @measured_at is not none {
      far_node_has_no_way_back(self, node, @room())
      far_node_has_no_way_back(self, node, @max_edges - 1)
    }

    // The limit isn't to blame if even the start would have no room for this node's way back.
    return if @is_beyond(node, @max_edges - 1) { :hopeless } else { :over_limit }
  }

  :may_lead_to_cycle
}

fn Limited.is_beyond(self, node: Size, most: Int) -> Bool {
  proved require node < @graph.node_count

  @measured_at is not none and @distances.is_beyond(node, most)
}

fn Limited.measure_on_schedule(edit self) {
  proved require @walk.start < @end_start
  claim @is_at_same_place(old self)
  claim 0
    <= @steps_taken() - (old self).steps_taken()
    <= 2 * @walk.path.size + @graph.node_count + @graph.size()

  if @schedule.wants_glance(@walk.path.size) {
    _ = @measure(@walk.path.size, glance_steps)
    @schedule.note_glance()
    return
  }

  steps_before = @steps_taken()
  depth = @schedule.next_depth(@walk.path.size, @walk.fruitful_edges)
  if @measure(depth, @schedule.max_steps()) {
    @schedule.note_measurement(Size(@steps_taken() - steps_before))
  } else {
    @schedule.note_cut_short()
  }
}

// Measures the ways back that avoid the path's first few edges. Returns false if it was cut short.
fn Limited.measure(edit self, depth: Size, max_steps: Size?) -> Bool {
  proved require @walk.start < @end_start and depth <= @walk.path.size
  claim @is_at_same_place(old self)
  claim if max_steps is none and depth == @walk.path.size { @is_measured_at_tip() }
  claim 0
    <= @steps_taken() - (old self).steps_taken()
    <= 2 * (@walk.path.size - depth) + @graph.node_count + @graph.size()

  range = @max_edges - depth - 1
  @walk.set_marks(@graph, depth, false, edit @steps)
  @distances.measure(@components, @walk.start, @walk.is_on_path, range, max_steps)
  @walk.set_marks(@graph, depth, true, edit @steps)
  @measured_at = depth
  @distances.range >= range
}

// Follows the next edge.
fn Limited.advance(edit self) {
  proved require @walk.start < @end_start and @walk.has_edge_left(@graph)
  proved require @graph.target(@walk.next_edge) != @walk.start
    and not @is_ruled_out(@graph.target(@walk.next_edge))
  claim passes_no_cycle(old self, self)
    and @walk.start == old @walk.start
    and @walk.path.size == (old @walk.path).size + 1
  claim if (old self).is_measured_at_tip() { @is_on_a_cycle() }
  claim @steps_taken() == (old self).steps_taken()

  node = @walk.advance(@graph)
  @schedule.note_advance(@graph.weight_of(node))
  proof advancing_keeps_hopeless((old self).outlook(), @outlook(), old @walk.next_edge)
  proof if (old self).is_measured_at_tip() { path_leads_to_cycle(self) }
}

// Steps back from a tip whose edges have all been tried.
fn Limited.retreat(edit self) {
  proved require not @walk.path.is_empty() and not @walk.has_edge_left(@graph)
  claim passes_no_cycle(old self, self)
    and @walk.start == old @walk.start
    and @walk.path.size == (old @walk.path).size - 1
  claim @steps_taken() == (old self).steps_taken()

  Retreat { node, was_fruitful } = @walk.retreat(@graph)
  @schedule.note_retreat(@graph.weight_of(node), @walk.path.size)
  if @measured_at == @walk.path.size + 1 { @measured_at = none }
  if was_fruitful {
    // This node has a way back to the start, and the dead ends may have one through it.
    @dead_ends.clear()
  } else {
    proof retreating_keeps_hopeless((old self).outlook(), @outlook(), @walk.next_edge - 1)
    @dead_ends.add(node, @walk.path.size)
  }
}

// Moves on from a start whose edges have all been tried.
fn Limited.move_start(edit self) {
  proved require @walk.start < @end_start
    and @walk.path.is_empty()
    and not @walk.has_edge_left(@graph)
  claim passes_no_cycle(old self, self)
    and @walk.start == old @walk.start + 1
    and @walk.path.is_empty()
  claim @steps_taken() == (old self).steps_taken()

  @walk.move_start()
  @dead_ends.clear()
  @measured_at = none
  @schedule = Schedule.new()
}

// Whether this is one of the cycles that the search is for.
pub spec fn Limited.wants(self, cycle: [Size]) -> Bool {
  @graph.is_cycle(cycle) and cycle.size <= @max_edges and @graph.source(cycle[0]) < @end_start
}

// Whether it's one of those, and the search has yet to return it.
pub spec fn Limited.has_left(self, cycle: [Size]) -> Bool {
  @wants(cycle) and not @walk.has_passed(cycle)
}

pub spec fn Limited.comes_before_the_rest(self, found: [Size]) -> Bool {
  every cycle: List<Size> {
    if @has_left(cycle) { is_earlier(found, cycle) }
  }
}

pub spec fn Limited.has_same_task(self, other: Limited) -> Bool {
  identical(@graph, other.graph) and @max_edges == other.max_edges and @end_start == other.end_start
}

// The passes that the loops of the walk and its distances have made. A new loop has to count its
// own, or the bound on work won't cover it.
pub fn Limited.steps_taken(self) -> i128 { i128(@steps) + @distances.steps }

// How many items its lists hold.
pub spec fn Limited.item_count(self) -> Int {
  claim result <= 3 * @graph.edges.size + 8 * @graph.node_count + 2

  proof pigeonhole_in_range(@walk.path, edge => edge, 0, @graph.edges.size)

  Limited {
    graph,
    max_edges: _,
    end_start: _,
    walk: place,
    dead_ends: failed,
    components: parts,
    distances: measured,
    measured_at: _,
    schedule: _,
    steps: _,
  } = self

  graph.item_count()
    + place.item_count()
    + failed.item_count()
    + parts.item_count()
    + measured.item_count()
}
