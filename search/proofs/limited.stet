// Why the limited search never passes over an edge that leads to a cycle that's short enough, and
// follows no other when it's careful.

part of limited

// The distances are exact for the path's first few edges.
spec fn Limited.was_measured_at(self, size: Size) -> Bool {
  size <= @walk.path.size
    and marks_path(@graph, @walk.path[..size], @distances.avoided)
    and @distances.are_exact(@components, @walk.start)
}

spec fn Limited.is_measured_at_tip(self) -> Bool {
  @measured_at == @walk.path.size and @distances.range >= @max_edges - @walk.path.size - 1
}

spec fn Limited.is_at_same_place(self, other: Limited) -> Bool {
  @has_same_task(other)
    and @walk.start == other.walk.start
    and @walk.path == other.walk.path
    and @walk.next_edge == other.walk.next_edge
}

spec fn passes_no_cycle(before: Limited, after: Limited) -> Bool {
  after.has_same_task(before)
    and every cycle: List<Size> { after.has_left(cycle) == before.has_left(cycle) }
}

// An edge to this node closes a cycle that's too long, or may not be followed, or leads too far.
spec fn Limited.is_ruled_out(self, node: Int) -> Bool {
  if node == @walk.start { return @walk.path.size >= @max_edges }
  room = @max_edges - @walk.path.size - 1
  not is_open(@components, @walk.start, @walk.is_on_path, node)
    or room < 1
    or (@measured_at is not none
      and room <= @distances.range
      and not @distances.is_within(node, room))
}

// Whether a cycle that's left begins with the path.
spec fn Limited.is_on_a_cycle(self) -> Bool {
  @walk.path.size > 0
    and any cycle: List<Size> { @has_left(cycle) and @walk.path.is_prefix_of(cycle) }
}

// The most careful moves that it can take to reach a cycle, apart from those to a new start. Once
// the walk has stepped forward, it never steps back.
spec fn Limited.moves_left(self, has_advanced: Bool) -> Int {
  if has_advanced { @max_edges - @walk.path.size } else { @max_edges + @walk.path.size }
}

// Haste takes at most one step for each edge, where the bound has room for one for each node too.
// That also pays for lifting the path's marks in the last hasty measurement.
proof fn haste_fits(search: Limited, haste: Int, starts: Int, moves: Int) {
  require 0 <= haste <= search.graph.edges.size
  require 0 <= starts <= search.graph.node_count, 0 <= moves <= 2 * search.max_edges + starts
  claim haste * (2 * search.max_edges + starts)
      + 2 * max(search.max_edges - 1, 0)
      + (2 * search.graph.size() + 1) * moves
    <= 3 * search.graph.size() * (2 * search.max_edges + starts)

  // The prover doesn't need these, but they show how the three terms add up.
  (size, nodes, most) =
    (search.graph.size(), search.graph.node_count, 2 * search.max_edges + starts)
  prove haste * most <= (size - nodes) * most
  prove 2 * max(search.max_edges - 1, 0) <= (nodes - 1) * most
  prove (2 * size + 1) * moves <= (2 * size + 1) * most
}

spec fn Limited.outlook(self) -> Outlook {
  Outlook {
    region: Region {
      graph: @graph,
      components: @components,
      start: @walk.start,
      avoided: @walk.path,
    },
    max_edges: @max_edges,
    has_met_limit: @dead_ends.has_met_limit,
  }
}

spec fn Limited.dead_ends_are_hopeless(self) -> Bool {
  every node in 0..@graph.node_count {
    if @dead_ends.failed_at(node) is some(size) { @outlook().is_hopeless(node, size) }
  }
}

// So is every edge that was tried and given up on, from a node that the path reaches after its
// fruitful edges. That's why such a node is a dead end when it has no edges left.
spec fn Limited.tried_only_hopeless(self) -> Bool {
  every i in @walk.fruitful_edges..@walk.path.size {
    every edge, arc in @graph.edges {
      if arc.from == @graph.target(@walk.path[i])
          and edge < (@walk.path.get(i + 1) else @walk.next_edge) {
        @outlook().is_hopeless(arc.to, i + 1)
      }
    }
  }
}

proof fn far_node_has_no_way_back(search: Limited, node: Size, room: Int) {
  require search.measured_at is not none
  claim if room <= search.distances.range and not search.distances.is_within(node, room) {
    not search.outlook().region.leads_back_within(node, room)
  }

  if room <= search.distances.range {
    way_back_is_measured(search.outlook().region, search.distances, node, room)
  }
}

proof fn no_cycle_takes_edge(search: Limited, cycle: [Size]) {
  require search.walk.has_edge_left(search.graph)
  require search.outlook()
    .is_hopeless(search.graph.target(search.walk.next_edge), search.walk.path.size)
  require search.wants(cycle), search.components.keeps_whole(search.graph, cycle)
  claim not (search.walk.path + [search.walk.next_edge]).is_prefix_of(cycle)

  if (search.walk.path + [search.walk.next_edge]).is_prefix_of(cycle) {
    at = search.walk.path.size
    cycle_leads_back(search.outlook().region, cycle, at, search.max_edges - at - 1)
  }
}

proof fn no_cycle_is_left_here(search: Limited) {
  require not search.walk.has_edge_left(search.graph)
  claim not search.is_on_a_cycle()
}

// This route goes on from the measured path, and its last node is the nearest that it has reached
// since.
spec fn Limited.can_complete(self, size: Size, route: [Size]) -> Bool {
  size < route.size
    and is_path(@graph, @walk.start, route)
    and marks_path(@graph, route[..size], @distances.avoided)
    and @distances.are_real(@components, @walk.start)
    and @distances.is_within(tip_of(@graph, @walk.start, route), @max_edges - route.size)
    and every i in size..route.size {
      @distances.at(@graph.target(route[i])) >= @distances.at(tip_of(@graph, @walk.start, route))
    }
}

// Edges to ever nearer nodes lead to the start, and can't meet the route.
proof fn route_completes(search: Limited, size: Size, route: [Size]) {
  require search.can_complete(size, route), search.walk.start < search.end_start
  decreases search.max_edges - route.size
  claim any cycle: List<Size> { search.wants(cycle) and route.is_prefix_of(cycle) }

  (graph, distances) = (search.graph, search.distances)
  tip = tip_of(graph, search.walk.start, route)
  nearer = graph.edges.find_where(
    arc => arc.from == tip and distances.is_within(arc.to, distances.at(tip) - 1)
  )
  prove nearer is not none
  if nearer is some(edge) {
    longer = route + [Size(edge)]
    if graph.target(edge) == search.walk.start {
      prove search.wants(longer) and route.is_prefix_of(longer) and longer.size <= Size.max_items()
    } else {
      // The new node is off the measured path, and nearer than all that the route has reached
      // since.
      prove is_path(graph, search.walk.start, longer)
      route_completes(search, size, longer)
    }
  }
}

// A walk that has just stepped to a node that's near enough has a cycle ahead of it.
proof fn path_leads_to_cycle(search: Limited) {
  require search.walk.start < search.end_start,
    search.measured_at is some(size) and size + 1 == search.walk.path.size
  require search.distances.is_within(
    tip_of(search.graph, search.walk.start, search.walk.path),
    search.max_edges - search.walk.path.size,
  )
  require every edge in 0..search.walk.next_edge {
    search.graph.source(edge) != tip_of(search.graph, search.walk.start, search.walk.path)
  }

  claim search.is_on_a_cycle()

  if search.measured_at is some(size) { route_completes(search, size, search.walk.path) }
}
