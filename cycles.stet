// Lists the simple cycles of a directed graph, one at a time, by Johnson's algorithm.
//
//     for cycle in cycles.find(edges) { Console.print("{cycle.nodes()}") }
//
// A simple cycle visits no node twice. A self-loop is one, and cycles that take different parallel
// edges are different. There may be exponentially many, but the work between one and the next is
// linear in the graph's size, and so is the memory that a search holds.

pub module

part proofs/cycles, proofs/moving_on, proofs/readings

import ./search/digraph { Arc, Digraph, Packed }
import ./search/groups { Groups, Tally }
import ./search/paths { is_earlier }

// The search never looks at a label. If you have no use for one, write `label: ()`.
pub data Edge<Node, Label> { from: Node, to: Node, label: Label }

// Each edge ends where the next begins, and the last ends where the first begins, which is at the
// cycle's least node.
pub data Cycle<Node, Label> {
  edges: List<Edge<Node, Label>>,
  // Where each of those was in the list that you gave. This tells equal edges apart.
  positions: List<Size>,
}

// The nodes in the order that the cycle visits them. The first isn't repeated at the end.
pub fn Cycle.nodes<Node: Copy, Label>(self) -> List<Node> {
  claim result.size == @edges.size and every i, node in result { identical(node, @edges[i].from) }

  @edges.map(edge => edge.from)
}

pub fn Cycle.labels<Node, Label: Copy>(self) -> List<Label> {
  claim result.size == @edges.size
    and every i, label in result { identical(label, @edges[i].label) }

  @edges.map(edge => edge.label)
}

// What a narrowed search's cycles have to pass through: at least one of these nodes, or of the
// edges at these positions in your list. Repeats and the order of the choices don't matter.
pub type Through<Node> = anything | nodes(List<Node>) | edges(List<Size>)

// A chosen position is outside the list of edges.
pub data NoSuchEdge { position: Size }

// How many cycles move_on passed over: `:exactly(count)`, or `:at_least(count)` if it stopped
// counting. It prints as "3" or "at least 3".
pub type PassedOver = groups.PassedOver

// A paused search. It has its own copy of the edges that the filter kept, so you can keep it for as
// long as you like, and a copy of it carries on from the same place by itself.
pub type Search<Node: Ordered + Copy, Label: Copy> {
  edges: ProofOnly<List<Edge<Node, Label>>>,
  // For each edge of the numbered graph, the caller's edge and its position in the caller's list.
  kept: List<Edge<Node, Label>>,
  positions: List<Size>,
  groups: Groups,
  through: ProofOnly<Through<Node>>,
  // With a choice, a cycle is found from what was chosen, and has to be rotated to its least node.
  has_choice: Bool,
}

// Starts a search of the graph that has these edges. This sorts the nodes, and finds no cycle yet.
//
// The cycles come in order of their least nodes. Those that share one come in dictionary order of
// their edges' positions. A node has to be a Key, which rules out floats, since NaN has no order.
pub fn find<Node: Ordered + Key + Copy, Label: Copy>(
  take edges: List<Edge<Node, Label>>,
) -> Search<Node, Label> {
  claim terminates
  claim result.is_valid()
    and identical(result.graph_edges(), old edges)
    and not result.is_narrowed()
    and not result.is_mid_group()
  claim every cycle: List<Size> { result.has_left(cycle) == is_cycle(old edges, cycle) }

  find_among(edges, _ => true)
}

// Like find, but as if the nodes that keep rejects had been deleted, along with their edges. It
// asks about each node once, in ascending order, before it returns. If keep fails, so does this.
pub fn find_among<Node: Ordered + Key + Copy, Label: Copy, E>(
  take edges: List<Edge<Node, Label>>,
  keep: fn(Node) -> Bool fails E,
) -> Search<Node, Label> fails E {
  claim if succeeds {
    result.is_valid()
      and identical(result.graph_edges(), old edges)
      and not result.is_narrowed()
      and not result.is_mid_group()
  }

  claim if succeeds {
    result.kept_count() == (old edges).count(edge => keep(edge.from) and keep(edge.to))
  }

  claim if succeeds {
    every cycle: List<Size> {
      result.has_left(cycle)
        == (is_cycle(old edges, cycle) and every at in cycle { keep((old edges)[at].from) })
    }
  }

  nodes = kept_nodes(edges, keep)
  search_among(edges, nodes, Size.largest())
}

// Like find_among, but it gives only the cycles that have at most max_edges edges, and pass through
// something that's chosen. The filter wins over a choice. If a chosen position is outside the list,
// this fails before it asks the filter anything.
//
// With a choice, the cycles come in order of their least chosen node or lowest chosen position, and
// then in dictionary order of positions, read from there onward. A limit never changes the order.
//
// With no limit, each wait is linear. With one, it takes a number of linear passes in proportion to
// max_edges, plus one for each node or chosen edge that turns out to have no more cycles.
pub fn find_narrowed<Node: Ordered + Key + Copy, Label: Copy, E>(
  take edges: List<Edge<Node, Label>>,
  max_edges: Size = Size.largest(),
  through: Through<Node> = :anything,
  keep: fn(Node) -> Bool fails E = keep_all,
) -> Search<Node, Label> fails E | NoSuchEdge {
  claim terminates
  claim if through.is_outside(old edges) { fails NoSuchEdge }
  claim if succeeds {
    result.is_valid()
      and identical(result.graph_edges(), old edges)
      and identical(result.choice(), through)
      and not result.is_mid_group()
  }

  claim if succeeds and result.limit() is some(limit) {
    limit == max_edges and limit < 2 * (old edges).size
  }

  claim if succeeds {
    result.kept_count() == (old edges).count(edge => keep(edge.from) and keep(edge.to))
  }

  claim if succeeds {
    every cycle: List<Size> {
      result.has_left(cycle)
        == (is_cycle(old edges, cycle)
          and cycle.size <= max_edges
          and through.is_met_by(old edges, cycle)
          and every at in cycle { keep((old edges)[at].from) })
    }
  }

  if through is :edges(chosen) and chosen.first_where(at => at >= edges.size) is some(position) {
    fail NoSuchEdge { position }
  }

  nodes = kept_nodes(edges, keep)
  match through {
    :anything => search_among(edges, nodes, max_edges)
    :nodes(chosen) => search_through_nodes(edges, nodes, chosen, max_edges)
    :edges(chosen) => search_through_edges(edges, nodes, chosen, max_edges)
  }
}

// The filter that rejects nothing.
pub fn keep_all<Node>(_node: Node) -> Bool { true }

fn search_among<Node: Ordered + Key + Copy, Label: Copy>(
  take edges: List<Edge<Node, Label>>,
  nodes: [Node],
  max_edges: Size,
) -> Search<Node, Label> {
  claim if are_nodes_for(old edges, nodes) {
    result.is_start_of(old edges, nodes, max_edges, :anything)
  }

  Numbered { graph, positions } = numbered(edges, nodes)
  Packed { graph: packed, count } = graph.packed(nodes.size)
  groups = Groups.by_node(packed, count, max_edges)
  search = Search {
    edges: proof_only(old edges),
    kept: picked(edges, positions),
    positions,
    groups,
    through: proof_only(:anything),
    has_choice: false,
  }

  proof if are_nodes_for(old edges, nodes) { all_are_left(search, nodes, max_edges) }
  search
}

// The chosen nodes are numbered first, so a cycle's least number is that of its least chosen node.
fn search_through_nodes<Node: Ordered + Key + Copy, Label: Copy>(
  take edges: List<Edge<Node, Label>>,
  nodes: [Node],
  chosen: List<Node>,
  max_edges: Size,
) -> Search<Node, Label> {
  claim if are_nodes_for(old edges, nodes) {
    result.is_start_of(old edges, nodes, max_edges, :nodes(chosen))
  }

  is_chosen = Set.of(chosen)
  starts = nodes.filter(node => is_chosen.has(node))
  others = nodes.filter(node => not is_chosen.has(node))
  proof if is_ascending(nodes) { chosen_come_first(nodes, chosen, starts, others) }
  prove starts.size + others.size == nodes.size
  reordered = starts + others
  Numbered { graph, positions } = numbered(edges, reordered)
  spec unpacked = graph
  Packed { graph: packed, count } = graph.packed(starts.size)
  groups = Groups.by_node(packed, count, max_edges)
  proof if is_ascending(nodes) {
    chosen_nodes_rank(edges, chosen, reordered, starts.size, unpacked, positions, groups)
  }

  search = Search {
    edges: proof_only(old edges),
    kept: picked(edges, positions),
    positions,
    groups,
    through: proof_only(:nodes(chosen)),
    has_choice: true,
  }

  proof if are_nodes_for(old edges, nodes) { all_are_left(search, nodes, max_edges) }
  search
}

fn search_through_edges<Node: Ordered + Key + Copy, Label: Copy>(
  take edges: List<Edge<Node, Label>>,
  nodes: [Node],
  chosen: List<Size>,
  max_edges: Size,
) -> Search<Node, Label> {
  claim if are_nodes_for(old edges, nodes) {
    result.is_start_of(old edges, nodes, max_edges, :edges(chosen))
  }

  is_chosen = Set.of(chosen)
  Numbered { graph, positions } = numbered(edges, nodes)
  keys: List<Size?> = positions.map(at => if is_chosen.has(at) { at } else { none })
  groups = Groups.by_edge(graph.packed(0).graph, keys, max_edges)
  prove every number, at in positions {
    keys[number] == if chosen.has(at) { at } else { none }
  }

  search = Search {
    edges: proof_only(old edges),
    kept: picked(edges, positions),
    positions,
    groups,
    through: proof_only(:edges(chosen)),
    has_choice: true,
  }

  proof if are_nodes_for(old edges, nodes) { all_are_left(search, nodes, max_edges) }
  search
}

pub Search<Node: Ordered + Copy, Label: Copy> is Iterator {
  // Returns the next cycle. Once there are no more, it returns none every time.
  fn next(edit self) -> Cycle<Node, Label>? {
    claim terminates
    claim @has_same_task(old self)
    claim if (old self).is_valid() { @is_valid() }

    // It returns one of the cycles that were left, and leaves all the others.
    claim if (old self).is_valid() and result is some(found) {
      (old self).has_left(found.positions)
        and identical(found.edges, found.positions.map(at => @graph_edges()[at]))
    }

    claim if (old self).is_valid() {
      every cycle: List<Size> {
        @has_left(cycle) == ((old self).has_left(cycle) and result?.positions != cycle)
      }
    }

    claim if (old self).is_valid() and result is none {
      every cycle: List<Size> { not @has_left(cycle) }
    }

    // Of those that were left, it returns the first in the documented order.
    claim if (old self).is_valid() and result is some(found) {
      every cycle: List<Size> {
        if @has_left(cycle) {
          @choice().comes_before(@graph_edges(), found.positions, cycle)
        }
      }
    }

    // That cycle's group is then the one that move_on passes over.
    claim @is_mid_group() == (result is not none)
    claim if (old self).is_valid() and result is some(found) { @is_in_group_of(found.positions) }

    // With no limit, the search's work is linear in the number of edges.
    claim if (old self).is_valid() and @limit() is none {
      @steps_taken() - (old self).steps_taken()
        <= (if @choice() is :edges(_) { 120 } else { 72 }) * @graph_edges().size
    }

    // With one, it's linear for each edge of the limit, and for each group that it gets to the end
    // of.
    claim if (old self).is_valid() and @limit() is some(limit) {
      @steps_taken() - (old self).steps_taken()
        <= 15 * @graph_edges().size * (4 * limit + @groups_done() - (old self).groups_done())
    }

    // The cycle that's copied out is linear in size too.
    claim if (old self).is_valid() and result is some(found) {
      found.edges.size <= 2 * @graph_edges().size + 1
    }

    next = @groups.next()
    prove if (old self).is_valid() { @is_valid() }
    prove if (old self).is_valid() { @groups.searched_size() <= 5 * @edges.size }
    numbers = try next
    found = @cycle_of(numbers)
    proof if (old self).is_valid() {
      one_is_taken(old self, self, numbers, found.positions)
      groups_correspond(self, found.positions)
      digraph.loop_is_short(@groups.graph, numbers)
    }

    found
  }
}

// Returns the caller's cycle for one of the numbered graph.
fn Search.cycle_of(self, numbers: [Size]) -> Cycle<Node, Label> {
  claim if @is_valid() {
    identical(result.edges, result.positions.map(at => @edges[at]))
  }

  claim if @is_valid() and @is_in_a_group(numbers) {
    @is_candidate(result.positions) and @numbers_for(result.positions) == numbers
  }

  var positions =
    numbers.map(number => @positions.get(number) else panic("each edge has a position"))
  var edges = numbers.map(number => @kept.get(number) else panic("each edge was kept"))
  spec reading = positions
  least = if @has_choice { least_source(edges) } else { 0 }
  if least > 0 {
    positions.rotate_left(least)
    edges.rotate_left(least)
  }

  proof if @is_valid() and @is_in_a_group(numbers) {
    numbers_are_reading(self, numbers, reading)
    reading_has_cycle(self, numbers, reading, least)
  }

  Cycle { edges, positions }
}

// Where the edge that leaves the least node is.
fn least_source<Node: Ordered, Label>(edges: [Edge<Node, Label>]) -> Size {
  claim result == 0 or result < edges.size
  claim every edge in edges { edges[result].from <= edge.from }

  var least: Size = 0
  for at, edge in edges {
    if edge.from < edges[least].from { least = at }
  }

  least
}

// Returns the next few cycles. It returns fewer than limit only if there are no more.
pub fn Search.next_up_to(edit self, limit: Size) -> List<Cycle<Node, Label>> {
  claim terminates
  claim result.size <= limit
  claim if (old self).is_valid() { @follows(old self, result) }
  claim if (old self).is_valid() and result.size < limit {
    every cycle: List<Size> { not @has_left(cycle) }
  }

  claim if limit == 0 { identical(self, old self) }
  claim if (old self).is_valid() and result.last() is some(last) { @is_in_group_of(last.positions) }

  var found = List<Cycle<Node, Label>>()
  while found.size < limit and @next() is some(cycle) { found.push(cycle) }

  found
}

// The work that move_on may spend on counting is a few passes over the group's own part of the
// graph, and a little more, so that a small tangle's count isn't cut short for no gain. A run may
// spend that on each of very many groups.
const counting_work_per_edge = 16
const least_counting_work = 4000

// Passes over what's left of the group of the last cycle that was returned, and says how many
// cycles that was. The next result is then the first of a later group.
//
// A group may have exponentially many cycles, so this can't always count them all. The count is
// exact if it's at most exact_up_to, which may take a wait for each cycle, or if it takes only a
// few passes over the group's part of the graph. To have it exact however long that takes, pass
// `Size.largest()`.
pub fn Search.move_on(edit self, exact_up_to: Size = 10) -> PassedOver {
  claim terminates
  claim @has_same_task(old self) and not @is_mid_group()
  claim if (old self).is_valid() { @is_valid() }

  // It drops the rest of the group, and leaves all the others.
  claim if (old self).is_valid() {
    every cycle: List<Size> {
      @has_left(cycle) == ((old self).has_left(cycle) and not (old self).has_left_in_group(cycle))
    }
  }

  // The report is true of the cycles that it dropped, and is exact if they were few.
  claim if (old self).is_valid() {
    result.is_true_of(cycle => (old self).has_left_in_group(cycle))
  }

  claim if result is :at_least(count) { count > exact_up_to }

  // Its work is that of a few passes, and of a wait for each cycle that it has to count.
  claim if (old self).is_valid() {
    @steps_taken() - (old self).steps_taken()
      <= 4000 + 16 * @graph_edges().size + (exact_up_to + 2) * @wait_in_group()
  }

  passed = @groups.move_on(exact_up_to, least_counting_work, counting_work_per_edge)
  prove if (old self).is_valid() { @groups.wait_in_group() <= @wait_in_group() }
  proof if (old self).is_valid() { report_carries_over(old self, passed) }

  passed
}

fn kept_nodes<Node: Ordered + Key + Copy, Label, E>(
  edges: [Edge<Node, Label>],
  keep: fn(Node) -> Bool fails E,
) -> List<Node> fails E {
  claim if succeeds { are_nodes_for(edges, result) }

  // Every node of an edge is offered to the filter, so a node is missing only if it was rejected.
  claim if succeeds {
    every edge in edges { result.has(edge.from) == keep(edge.from) }
  }

  claim if succeeds {
    edges.count(edge => joins(result, edge))
      == edges.count(edge => keep(edge.from) and keep(edge.to))
  }

  nodes = sorted_nodes(edges).filter(keep)
  prove every edge in edges { joins(nodes, edge) == (keep(edge.from) and keep(edge.to)) }
  nodes
}

// Every node that an edge names, once each, in ascending order.
fn sorted_nodes<Node: Ordered + Key + Copy, Label>(edges: [Edge<Node, Label>]) -> List<Node> {
  claim is_ascending(result) and result.size <= 2 * edges.size
  claim every edge in edges { result.has(edge.from) and result.has(edge.to) }

  var nodes = Set<Node>()
  for at, edge in edges {
    invariant every done in edges[..at] { nodes.has(done.from) and nodes.has(done.to) }

    nodes.add(edge.from)
    nodes.add(edge.to)
  }

  nodes.keys().sorted()
}

// Returns the edges at these positions, and drops the others. It moves them, since a node or a
// label may be costly to copy.
fn picked<Node, Label>(
  take edges: List<Edge<Node, Label>>,
  positions: [Size],
) -> List<Edge<Node, Label>> {
  claim result.size == positions.size
  claim every i, at in positions {
    at < (old edges).size and identical(result[i], (old edges)[at])
  }

  var left = List<Edge<Node, Label>?>()
  left.reserve_exact(edges.size)
  for at, edge in take edges {
    invariant left.size == at and every i, slot in left { identical(slot, (old edges)[i]) }

    left.push(edge)
  }

  var kept = List<Edge<Node, Label>>()
  kept.reserve_exact(positions.size)
  for done, at in positions {
    invariant left.size == (old edges).size and kept.size == done
    invariant every i, slot in left { slot is none or identical(slot, (old edges)[i]) }
    invariant every i, edge in kept {
      positions[i] < left.size and identical(edge, (old edges)[positions[i]])
    }

    edit slot = left.get(at) else panic("each position has an edge")
    kept.push(slot.take() else panic("no position is repeated"))
  }

  kept
}

// A graph of numbers, and where each of its edges is in the caller's list.
data Numbered { graph: Digraph, positions: List<Size> }

// Returns the graph of these nodes, which are numbered as they come.
fn numbered<Node: Ordered + Key + Copy, Label>(
  edges: [Edge<Node, Label>],
  nodes: [Node],
) -> Numbered {
  claim result.graph.node_count == nodes.size
  claim result.graph.edges.size == edges.count(edge => joins(nodes, edge))
  claim result.positions.size == result.graph.edges.size
  claim every number, at in result.positions {
    at < edges.size and stands_for(nodes, result.graph.edges[number], edges[at])
  }

  claim every at, edge in edges { result.positions.has(at) == joins(nodes, edge) }
  claim if are_distinct(nodes) { is_numbering(edges, result.positions, result.graph) }

  links = links_between(edges, nodes)
  graph = Digraph.new(nodes.size, links.map(link => link.arc))
  positions = links.map(link => link.position)
  Numbered { graph, positions }
}

// One of the caller's edges, with its nodes replaced by their numbers.
data Link { position: Size, arc: Arc }

// Returns the edges that join two of these nodes, which are numbered as they come. The result is in
// order of source, and then of position.
fn links_between<Node: Ordered + Key + Copy, Label>(
  edges: [Edge<Node, Label>],
  nodes: [Node],
) -> List<Link> {
  claim are_links(edges, nodes, result, edges.size)
  claim result.size == edges.count(edge => joins(nodes, edge))
  claim every j in 0..result.size {
    every i in 0..j {
      result[i].arc.from < result[j].arc.from
        or (result[i].arc.from == result[j].arc.from and result[i].position < result[j].position)
    }
  }

  var numbers = Map<Node, Size>()
  for number, node in nodes {
    invariant every key, known in numbers { known < number and nodes[known] == key }
    invariant every done in nodes[..number] { numbers.has(done) }

    numbers[node] = number
  }

  var links = List<Link>()
  for position, edge in edges {
    invariant are_links(edges, nodes, links, position)
    invariant links.size == edges[..position].count(each => joins(nodes, each))
    invariant every j in 0..links.size {
      every i in 0..j { links[i].position < links[j].position }
    }

    if numbers.get(edge.from) is some(from) and numbers.get(edge.to) is some(to) {
      links.push(Link { position, arc: Arc { from, to } })
    }
  }

  links.sort_by_int(link => link.arc.from)
  links
}

// The claims above are written in terms of these definitions, in which a cycle is a list of
// positions.

// Whether the edges at these positions make a simple cycle that begins at its least node.
pub spec fn is_cycle<Node: Ordered, Label>(edges: [Edge<Node, Label>], cycle: [Size]) -> Bool {
  cycle.size > 0
    and (every at in cycle { at < edges.size })
    and (every i in 1..cycle.size { edges[cycle[i - 1]].to == edges[cycle[i]].from })
    and edges[cycle[cycle.size - 1]].to == edges[cycle[0]].from
    and (every i in 1..cycle.size { edges[cycle[0]].from < edges[cycle[i]].from })
    and every j in 0..cycle.size {
      every i in 0..j { edges[cycle[i]].from != edges[cycle[j]].from }
    }
}

// The order of the results: by least node, and then in dictionary order of positions.
pub spec fn comes_before<Node: Ordered, Label>(
  edges: [Edge<Node, Label>],
  a: [Size],
  b: [Size],
) -> Bool {
  is_cycle(edges, a)
    and is_cycle(edges, b)
    and (edges[a[0]].from < edges[b[0]].from
      or (edges[a[0]].from == edges[b[0]].from and is_earlier(a, b)))
}

// Whether a chosen position is outside the list.
pub spec fn Through.is_outside<Node, Label>(self, edges: [Edge<Node, Label>]) -> Bool {
  self is :edges(chosen) and any at in chosen { at >= edges.size }
}

// Whether the edge at this position is chosen, or leaves a chosen node. With no choice, they all
// are.
pub spec fn Through.has<Node: Ordered, Label>(self, edges: [Edge<Node, Label>], at: Size) -> Bool {
  at < edges.size and match self {
    :anything => true
    :nodes(chosen) => chosen.has(edges[at].from)
    :edges(chosen) => chosen.has(at)
  }
}

pub spec fn Through.is_met_by<Node: Ordered, Label>(
  self,
  edges: [Edge<Node, Label>],
  cycle: [Size],
) -> Bool {
  claim if self is :anything and cycle.size > 0 and cycle[0] < edges.size { result }

  any at in cycle { @has(edges, at) }
}

// Whether the edge at a begins a group, and the one at b begins a later group or none.
pub spec fn Through.leads<Node: Ordered, Label>(
  self,
  edges: [Edge<Node, Label>],
  a: Size,
  b: Size,
) -> Bool {
  @has(edges, a)
    and b < edges.size
    and (not @has(edges, b)
      or if self is :edges(_) { a < b } else { edges[a].from < edges[b].from })
}

// Where a cycle has the edge that begins its group: one that none of its others leads.
pub spec fn Through.lead_in<Node: Ordered, Label>(
  self,
  edges: [Edge<Node, Label>],
  cycle: [Size],
) -> Int {
  decreases cycle.size
  claim 0 <= result < max(cycle.size, 1)
  claim if every at in cycle { at < edges.size } {
    every at in cycle { not @leads(edges, at, cycle[result]) }
  }

  if cycle.size <= 1 { return 0 }
  last = cycle.size - 1
  best = @lead_in(edges, cycle[..last])
  if @leads(edges, cycle[last], cycle[best]) { last } else { best }
}

// A cycle's positions, read from its least chosen node or lowest chosen position onward.
pub spec fn Through.reading<Node: Ordered, Label>(
  self,
  edges: [Edge<Node, Label>],
  cycle: [Size],
) -> [Size] {
  rotated(cycle, @lead_in(edges, cycle))
}

// The order of a narrowed search's results: by group, and then in dictionary order of their
// readings.
pub spec fn Through.comes_before<Node: Ordered, Label>(
  self,
  edges: [Edge<Node, Label>],
  a: [Size],
  b: [Size],
) -> Bool {
  claim if self is :anything { result == comes_before(edges, a, b) }

  (first, second) = (@reading(edges, a), @reading(edges, b))
  proof if self is :anything and is_cycle(edges, a) and is_cycle(edges, b) {
    prove @lead_in(edges, a) == 0 and @lead_in(edges, b) == 0
  }

  is_cycle(edges, a)
    and is_cycle(edges, b)
    and (@leads(edges, first[0], second[0])
      or (not @leads(edges, second[0], first[0]) and is_earlier(first, second)))
}

// Whether two cycles have the same least chosen node or lowest chosen position.
pub spec fn Through.share_group<Node: Ordered, Label>(
  self,
  edges: [Edge<Node, Label>],
  a: [Size],
  b: [Size],
) -> Bool {
  (first, second) = (@reading(edges, a), @reading(edges, b))
  a.size > 0
    and b.size > 0
    and not @leads(edges, first[0], second[0])
    and not @leads(edges, second[0], first[0])
}

// This is true of every search that the package starts. It isn't a claim on the type, since
// each user's release would then have to prove it again for their own type of node.
pub spec fn Search.is_valid(self) -> Bool {
  is_numbering(@edges, @positions, @groups.graph)
    and is_ranking(@edges, @positions, @through, @groups)
    and @groups.is_valid()
    and @groups.is_by_edge() == (@through is :edges(_))
    and @has_choice == (@through is not :anything)
    and @groups.graph.edges.size <= @edges.size <= 1 << 48
    and @groups.graph.node_count <= 2 * @groups.graph.edges.size
    and @kept.size == @positions.size
    and every number, at in @positions { identical(@kept[number], @edges[at]) }
}

// The passes that the search's loops have made, as they count them.
pub spec fn Search.steps_taken(self) -> Int { @groups.steps_taken() }

// How many items the search's lists hold. This and the counts that it adds up each name every
// field, so that a new one can't be added without being counted.
pub spec fn Search.item_count(self) -> Int {
  Search { edges: _, kept, positions, groups: walk, through: _, has_choice: _ } = self
  kept.size + positions.size + walk.item_count()
}

// How many edges the filter kept.
pub spec fn Search.kept_count(self) -> Int { @kept.size }

// The edges that the search was started with.
pub spec fn Search.graph_edges(self) -> [Edge<Node, Label>] { @edges }

// What it was told that its cycles have to pass through.
pub spec fn Search.choice(self) -> Through<Node> { @through }

// Its limit, unless that's no less than the number of nodes, and so leaves no cycle out.
pub spec fn Search.limit(self) -> Int? { @groups.limit() }

pub spec fn Search.is_narrowed(self) -> Bool { @choice() is not :anything or @limit() is not none }

// How many groups it has got to the end of. With no choice, each node has one.
pub spec fn Search.groups_done(self) -> Int { @groups.done() }

pub spec fn Search.has_same_task(self, other: Search<Node, Label>) -> Bool {
  identical(@graph_edges(), other.graph_edges())
    and identical(@choice(), other.choice())
    and @limit() == other.limit()
    and @kept_count() == other.kept_count()
}

// Whether this is one of the cycles that the search has yet to return.
pub spec fn Search.has_left(self, cycle: [Size]) -> Bool {
  @is_candidate(cycle) and @groups.has_left(@numbers_for(cycle))
}

// Whether it has returned a cycle, and hasn't moved on or ended since.
pub spec fn Search.is_mid_group(self) -> Bool { @groups.is_mid_group }

// Whether this is one of the cycles that move_on would pass over.
pub spec fn Search.has_left_in_group(self, cycle: [Size]) -> Bool {
  @is_candidate(cycle) and @groups.has_left_in_group(@numbers_for(cycle))
}

// Whether those are just the ones that are left of this cycle's group.
pub spec fn Search.is_in_group_of(self, last: [Size]) -> Bool {
  every cycle: List<Size> {
    @has_left_in_group(cycle) == (@has_left(cycle) and @through.share_group(@edges, last, cycle))
  }
}

// The most steps that next takes if it gets to the end of at most one group.
pub spec fn Search.wait_in_group(self) -> Int {
  if @limit() is some(limit) { return 15 * @edges.size * (4 * limit + 1) }
  (if @through is :edges(_) { 120 } else { 72 }) * @edges.size
}

// Whether this is what's left of an earlier search, once its first few cycles have been taken.
pub spec fn Search.follows(
  self,
  earlier: Search<Node, Label>,
  taken: [Cycle<Node, Label>],
) -> Bool {
  @is_valid()
    and @has_same_task(earlier)
    and (every cycle: List<Size> {
      earlier.has_left(cycle) == (@has_left(cycle) or any each in taken { each.positions == cycle })
    })
    and (every each in taken {
      is_cycle(@edges, each.positions)
        and identical(each.edges, each.positions.map(at => @edges[at]))
    })
    and (every j in 0..taken.size {
      every i in 0..j {
        @through.comes_before(@edges, taken[i].positions, taken[j].positions)
      }
    })
    and every cycle: List<Size> {
      if @has_left(cycle) {
        every each in taken { @through.comes_before(@edges, each.positions, cycle) }
      }
    }
}
