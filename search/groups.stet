// Lists cycles in groups, each of which has those through one node or edge that no earlier group
// had. A cycle begins at its group's node or edge, and a group is in dictionary order.
//
// An engine already does that for nodes. To do it for edges, this puts a new node in the middle of
// each edge, and numbers those first. The engine's bounds on work then hold for edges too.

part proofs/groups, proofs/counting

import ./digraph { Arc, Digraph }
import ./engine { Engine }
import ./paths { is_earlier }

pub type Groups {
  // The graph that it was given, whose edges' numbers it returns.
  pub readonly graph: ProofOnly<Digraph>,
  engine: Engine,
  // If the groups are by edge, the edge that each of the new nodes is in the middle of.
  edge_order: List<Size>?,
  // Whether the engine is still in the group of the last cycle that was returned.
  pub readonly is_mid_group: Bool = false,
  // The passes that were made to find the sizes of groups, for the bound on work.
  steps: Int = 0,
}

// How many cycles a search passed over when it moved on.
pub type PassedOver = exactly(Size) | at_least(Size)

pub PassedOver is Shown {
  fn text(self) -> Text {
    match self {
      :exactly(count) => "{count}"
      :at_least(count) => "at least {count}"
    }
  }
}

// There's a group for each of the first few nodes.
pub fn Groups.by_node(take graph: Digraph, count: Size, max_edges: Size) -> Groups {
  require count <= graph.node_count

  claim result.is_start_of(graph, max_edges) and not result.is_by_edge() and result.count() == count

  Groups { graph: proof_only(graph), engine: Engine.new(graph, count, max_edges), edge_order: none }
}

// An edge that has no key sorts after all those that do.
const no_key = Int.max_value()

data Keyed { key: Int, edge: Size }

// There's a group for each edge that has a key, in ascending order of those.
pub fn Groups.by_edge(graph: Digraph, keys: [Size?], max_edges: Size) -> Groups {
  require keys.size == graph.edges.size

  claim result.is_start_of(graph, max_edges) and result.is_by_edge()
  claim every edge, key in keys { (result.rank(edge) < result.count()) == (key is not none) }
  claim every a, key in keys {
    every b, other in keys {
      if key is some(least) and least < (other else no_key) { result.rank(a) < result.rank(b) }
    }
  }

  var keyed = List.filled_by(keys.size, edge => Keyed { key: keys[edge] else no_key, edge })
  keyed.sort_by_int(each => each.key)
  order = keyed.map(each => each.edge)
  count = keyed.partition_point(each => each.key != no_key)

  // Halving doubles each cycle. A limit that leaves none out has to stay as cheap as no limit.
  max_halves = if max_edges < graph.node_count { 2 * max_edges } else { Size.largest() }
  engine = Engine.new(halved(graph, order), count, max_halves)
  spec edges = order
  groups = Groups { graph: proof_only(graph), engine, edge_order: order }
  prove every cycle: List<Size> {
    if groups.begins_at_least_rank(cycle) {
      groups.has_left(cycle) == (groups.rank(cycle[0]) < count and cycle.size <= max_edges)
    }
  } by {
    loop_has_halves(graph, edges, groups.engine.graph(), cycle)
    digraph.loop_is_short(graph, cycle)
  }

  groups
}

// Returns the edges of the next cycle, or none if there are no more in the groups before stop_at.
pub fn Groups.next(edit self, stop_at: Size = Size.largest()) -> List<Size>? {
  claim @has_same_task(old self)
  claim if (old self).is_valid() { @is_valid() }
  claim (old self).done() <= @done() <= max((old self).done(), stop_at)
  claim @is_mid_group == (result is not none)
  claim @searched_size() == (old self).searched_size()
  claim if result is not none { @done() < @count() }
  claim if (old self).is_valid() and result is some(found) {
    @rank(found[0]) == @done() and @done() < stop_at
  }

  // It returns the first of the cycles that were left, and leaves all the others.
  claim if (old self).is_valid() and result is some(found) {
    (old self).has_left(found) and @rank(found[0]) < @count() and every cycle: List<Size> {
      if @has_left(cycle) { @comes_before(found, cycle) }
    }
  }

  claim if (old self).is_valid() {
    every cycle: List<Size> {
      @has_left(cycle) == ((old self).has_left(cycle) and result != cycle)
    }
  }

  claim if (old self).is_valid() and result is none {
    every cycle: List<Size> {
      if @has_left(cycle) { stop_at <= @rank(cycle[0]) < @count() }
    }
  }

  claim if @limit() is none {
    @steps_taken() - (old self).steps_taken() <= 24 * @searched_size()
  }

  claim if (old self).is_valid() and @limit() is some(limit) {
    @steps_taken() - (old self).steps_taken()
      <= 3 * @searched_size() * (4 * limit + @done() - (old self).done())
  }

  next = @engine.next(stop_at)
  @is_mid_group = next is not none

  // The engine's claims on every cycle cover only those that would fit in a real list.
  prove every cycle: List<Size> {
    if @is_valid() and @edge_order is some(order) and @begins_at_least_rank(cycle) {
      are_halves(order, cycle, halves_of(order, cycle))
        and halves_of(order, cycle).size <= Size.max_items()
    }
  } by {
    if @edge_order is some(order) { loop_has_halves(@graph, order, @engine.graph(), cycle) }
  }

  found = try next
  order = @edge_order else return found
  whole = List.filled_by(
    found.size / 2,
    i => order.get(found[2 * i]) else panic("a cycle begins mid-edge"),
  )
  proof if @is_valid() {
    halves_make_loop(@graph, order, @engine.graph(), found, whole)
  }

  prove every cycle: List<Size> {
    if @is_valid() and @begins_at_least_rank(cycle) and halves_of(order, cycle) == found {
      cycle == whole
    }
  } by {
    prove every i in 0..cycle.size { cycle[i] == order[found[2 * i]] }
  }

  prove every cycle: List<Size> {
    if @is_valid() and @has_left(cycle) { @comes_before(whole, cycle) }
  } by {
    halves_keep_order(@graph, order, whole, cycle, found, halves_of(order, cycle))
  }

  whole
}

// How far move_on has got with counting a group's cycles.
data Counting {
  exact_up_to: Size,
  steps_before: i128,
  count: Size = 0,
  // A long cycle may take just one step to find, so copying it has to count as work too.
  copying: i128 = 0,
  // The search as it was when the counting began, and the cycles that it has given since.
  earlier: ProofOnly<Groups>,
  counted: ProofOnly<Tally> = proof_only(Tally { cycles: [] }),
}

// Passes over what's left of the last cycle's group. That may be exponentially many cycles, so it
// stops counting once it has found more than exact_up_to, and has also done more work than it may.
// That's least_work, plus work_per_edge for each edge that's in reach of the group.
pub fn Groups.move_on(
  edit self,
  exact_up_to: Size,
  least_work: Size,
  work_per_edge: Size,
) -> PassedOver {
  spec most_work = least_work + work_per_edge * (old @graph).edges.size

  claim @has_same_task(old self) and not @is_mid_group
  claim if (old self).is_valid() { @has_moved_on_from(old self) }
  claim if (old self).is_valid() {
    result.is_true_of(cycle => (old self).has_left_in_group(cycle))
  }

  claim if result is :at_least(count) { count > exact_up_to }
  claim if (old self).is_valid() {
    @steps_taken() - (old self).steps_taken() <= most_work + (exact_up_to + 2) * @wait_in_group()
  }

  if not @is_mid_group { return :exactly(0) }

  var counting = Counting { exact_up_to, steps_before: @steps_taken(), earlier: proof_only(self) }
  @count_on(edit counting, least_work)

  // Sizing the group takes a pass, which a count that ends soon can do without.
  if @is_mid_group {
    max_work = least_work + i128(work_per_edge) * @edges_in_reach()
    prove if (old self).is_valid() { max_work <= most_work }
    @count_on(edit counting, max_work)
  }

  count = counting.count
  report: PassedOver = if @is_mid_group { :at_least(count) } else { :exactly(count) }
  prove if (old self).is_valid() {
    counting.counted.shows(report, cycle => (old self).has_left_in_group(cycle))
  }

  if @is_mid_group { @skip_group() }
  report
}

// Counts until the group ends, or until it has found more than exact_up_to and has also done more
// than max_work since the counting began.
fn Groups.count_on(edit self, edit counting: Counting, max_work: i128) {
  proved require @is_mid_group and @is_counting(counting)
  claim @is_counting(counting) and identical(counting.earlier, old counting.earlier)
  claim counting.exact_up_to == old counting.exact_up_to
  claim if @is_mid_group { counting.count > counting.exact_up_to and @done() < @count() }
  claim if counting.earlier.is_valid() {
    @steps_taken() <= max((old self).steps_taken(), counting.most_steps(max_work))
  }

  next_group = @done() + 1
  while counting.count <= counting.exact_up_to
      or max(@steps_taken() - counting.steps_before, counting.copying) <= max_work {
    decreases max(counting.exact_up_to, max_work) + 1 - counting.count
    invariant @is_mid_group and @is_counting(counting)
    invariant if counting.earlier.is_valid() {
      @steps_taken() <= max((old self).steps_taken(), counting.most_steps(max_work))
    }

    prove if counting.count <= counting.exact_up_to {
      counting.count * counting.earlier.wait_in_group()
        <= counting.exact_up_to * counting.earlier.wait_in_group()
    }

    cycle = @next(stop_at: next_group) else return
    counting.counted = proof_only(Tally { cycles: counting.counted.cycles + [cycle] })
    counting.count += 1
    counting.copying += 1 + cycle.size
  }
}

fn Groups.edges_in_reach(edit self) -> Size {
  proved require @done() < @count()
  claim identical(self, Groups { ..old self, steps: @steps })
  claim 0 <= @steps - old @steps <= @searched_size()
  claim if @is_valid() { result <= @graph.edges.size }

  count = @engine.edges_in_reach(edit @steps)
  if @edge_order is none { count } else { count / 2 }
}

fn Groups.skip_group(edit self) {
  proved require @done() < @count() and @is_mid_group
  claim @has_same_task(old self) and not @is_mid_group
  claim @searched_size() == (old self).searched_size()
  claim if (old self).is_valid() { @has_moved_on_from(old self) }
  claim @steps_taken() - (old self).steps_taken() <= @wait_in_group() - @searched_size()

  // As in next, the halves have to fit in a real list.
  prove every cycle: List<Size> {
    if @is_valid() and @edge_order is some(order) and @begins_at_least_rank(cycle) {
      halves_of(order, cycle).size <= Size.max_items()
        and @engine.graph().source(halves_of(order, cycle)[0]) == @rank(cycle[0])
    }
  } by {
    if @edge_order is some(order) { loop_has_halves(@graph, order, @engine.graph(), cycle) }
  }

  @engine.skip_start()
  @is_mid_group = false
}

// The graph with a node in the middle of each edge. Those come first, in this order, and so do the
// halves that leave them. The graph's own nodes follow, and then the halves that leave those.
fn halved(graph: Digraph, order: [Size]) -> Digraph {
  proved require is_order_of(graph, order)
  claim is_halving(graph, order, result)

  count = order.size
  var middles: List<Size> = List.filled(count, 0)
  for middle, edge in order { middles[edge] = middle }

  from_middles = List.filled_by(count, middle => {
    Arc { from: middle, to: count + graph.edges[order[middle]].to }
  })

  to_middles = List.filled_by(count, edge => {
    Arc { from: count + graph.edges[edge].from, to: middles[edge] }
  })

  Digraph.new(count + graph.node_count, from_middles + to_middles)
}

// This is true of all that by_node and by_edge return.
pub spec fn Groups.is_valid(self) -> Bool {
  order = @edge_order else return identical(@engine.graph(), @graph)
  is_halving(@graph, order, @engine.graph())
    and @count() <= order.size
    and (@engine.limit() else 0) % 2 == 0
}

pub spec fn Groups.is_by_edge(self) -> Bool { @edge_order is not none }

// How many groups there are, and how many of those it's done with.
pub spec fn Groups.count(self) -> Int { @engine.end_start() }

pub fn Groups.done(self) -> Size { @engine.start() }

// The first group that may have cycles through this edge. If there's none, it's no less than count.
pub spec fn Groups.rank(self, edge: Int) -> Int {
  if @edge_order is some(order) { middle_of(order, edge) } else { @graph.source(edge) }
}

// The limit, unless it's too large to leave out any cycle.
pub spec fn Groups.limit(self) -> Int? {
  limit = try @engine.limit()
  if @is_by_edge() { limit / 2 } else { limit }
}

// Whether these edges make a simple cycle that's read from its group's node or edge.
pub spec fn Groups.begins_at_least_rank(self, cycle: [Size]) -> Bool {
  @graph.is_loop(cycle) and every i in 1..cycle.size { @rank(cycle[0]) < @rank(cycle[i]) }
}

// Whether this is one of the cycles that it has yet to return.
pub spec fn Groups.has_left(self, cycle: [Size]) -> Bool {
  @begins_at_least_rank(cycle)
    and @engine.has_left(if @edge_order is some(order) { halves_of(order, cycle) } else { cycle })
}

// Whether it's one of those, and is in the group of the last cycle that was returned.
pub spec fn Groups.has_left_in_group(self, cycle: [Size]) -> Bool {
  @is_mid_group and @has_left(cycle) and @rank(cycle[0]) == @done()
}

pub spec fn Groups.has_moved_on_from(self, earlier: Groups) -> Bool {
  @is_valid() and every cycle: List<Size> {
    @has_left(cycle) == (earlier.has_left(cycle) and not earlier.has_left_in_group(cycle))
  }
}

// The most steps that it takes to reach a group's next cycle, or its end.
pub spec fn Groups.wait_in_group(self) -> Int {
  claim result >= @searched_size()

  if @limit() is some(limit) {
    3 * @searched_size() * (4 * limit + 1)
  } else {
    24 * @searched_size()
  }
}

pub spec fn Groups.comes_before(self, a: [Size], b: [Size]) -> Bool {
  a.size > 0
    and b.size > 0
    and (@rank(a[0]) < @rank(b[0])
      or (@rank(a[0]) == @rank(b[0])
        and @graph.source(a[0]) == @graph.source(b[0])
        and is_earlier(a, b)))
}

// Whether it has yet to return all the cycles of its groups that are within this limit, and no
// others.
pub spec fn Groups.is_start_of(self, graph: Digraph, max_edges: Size) -> Bool {
  @is_valid()
    and identical(@graph, graph)
    and not @is_mid_group
    and (if @limit() is some(limit) { limit == max_edges and max_edges < graph.node_count })
    and every cycle: List<Size> {
      @has_left(cycle)
        == (@begins_at_least_rank(cycle) and @rank(cycle[0]) < @count() and cycle.size <= max_edges)
    }
}

pub spec fn Groups.has_same_task(self, other: Groups) -> Bool {
  identical(@graph, other.graph)
    and @edge_order == other.edge_order
    and @count() == other.count()
    and @limit() == other.limit()
}

// The size of the graph that the engine searches.
pub spec fn Groups.searched_size(self) -> Int {
  claim if @is_valid() {
    result == @graph.size() + if @is_by_edge() { 2 * @graph.edges.size } else { 0 }
  }

  @engine.graph().size()
}

pub fn Groups.steps_taken(self) -> i128 { @engine.steps_taken() + @steps }

// How many items its lists hold.
pub spec fn Groups.item_count(self) -> Int {
  claim if @is_valid() {
    result <= (if @is_by_edge() { 17 } else { 4 }) * @graph.edges.size + 8 * @graph.node_count + 2
  }

  Groups { graph: _, engine: search, edge_order, is_mid_group: _, steps: _ } = self
  search.item_count() + (edge_order?.size else 0)
}

// The cycles that were counted, which are never stored.
pub spec data Tally { cycles: List<List<Size>> }

// Whether they all pass this test, and none is there twice.
pub spec fn Tally.is_among(self, is_passed: fn([Size]) -> Bool) -> Bool {
  (every cycle in @cycles { is_passed(cycle) }) and every j in 0..@cycles.size {
    every i in 0..j { @cycles[i] != @cycles[j] }
  }
}

// Whether there are that many different cycles that pass this test, and if it's exact, no others.
pub spec fn PassedOver.is_true_of(self, is_passed: fn([Size]) -> Bool) -> Bool {
  any tally: Tally { tally.shows(self, is_passed) }
}

pub spec fn Tally.shows(self, report: PassedOver, is_passed: fn([Size]) -> Bool) -> Bool {
  @is_among(is_passed) and match report {
    :at_least(count) => @cycles.size == count
    :exactly(count) => @cycles.size == count and every cycle: List<Size> {
      if is_passed(cycle) { @cycles.has(cycle) }
    }
  }
}
