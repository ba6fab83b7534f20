// What the search keeps true as it goes, and the lemmas that its proofs use.

part of johnson

// Each cycle that begins at the start or later is inside one component.
spec fn keeps_cycles(graph: Digraph, components: Components, start: Int) -> Bool {
  every cycle: List<Size> {
    if graph.is_cycle(cycle) and graph.source(cycle[0]) >= start {
      components.keeps_whole(graph, cycle)
    }
  }
}

spec fn passes_no_cycle(before: Johnson, after: Johnson) -> Bool {
  identical(after.graph, before.graph) and every cycle: List<Size> {
    if after.graph.is_cycle(cycle) {
      after.walk.has_passed(cycle) == before.walk.has_passed(cycle)
    }
  }
}

// An edge to this node neither closes a cycle nor may be followed.
spec fn Johnson.is_dead_end(self, node: Int) -> Bool {
  0 <= node < @graph.node_count
    and node != @walk.start
    and (node < @walk.start
      or @components.label(node) != @components.label(@walk.start)
      or @walk.is_on_path[node]
      or @blocks.is_blocked(node))
}

// Every edge from a blocked node leads to a dead end.
spec fn Johnson.blocks_only_dead_ends(self) -> Bool {
  every arc in @graph.edges {
    if @blocks.is_blocked(arc.from) { @is_dead_end(arc.to) }
  }
}

// So does every edge that was tried and given up on, from a node that the path reaches after its
// fruitful edges. That's why such a node can be blocked when it has no edges left.
spec fn Johnson.tried_only_dead_ends(self) -> Bool {
  every i in @walk.fruitful_edges..@walk.path.size {
    every edge, arc in @graph.edges {
      if arc.from == @graph.target(@walk.path[i])
          and edge < (@walk.path.get(i + 1) else @walk.next_edge) {
        @is_dead_end(arc.to)
      }
    }
  }
}

// A cycle that went on from the path into a dead end would find that node blocked, and so the next
// one too, and would never get back to the start.
proof fn no_cycle_through_dead_end(search: Johnson, cycle: [Size]) {
  require search.walk.has_edge_left(search.graph),
    search.is_dead_end(search.graph.target(search.walk.next_edge))
  require search.graph.is_cycle(cycle)
  claim not (search.walk.path + [search.walk.next_edge]).is_prefix_of(cycle)

  if (search.walk.path + [search.walk.next_edge]).is_prefix_of(cycle) {
    // These steps only save time, in users' releases too.
    prove search.graph.source(cycle[0]) == search.walk.start
    prove cycle.size <= Size.max_items() by { digraph.loop_is_short(search.graph, cycle) }

    never_meets_dead_end(search, cycle, search.walk.path.size)
  }
}

proof fn never_meets_dead_end(search: Johnson, cycle: [Size], at: Int) {
  require search.graph.is_cycle(cycle), search.components.keeps_whole(search.graph, cycle)
  require search.graph.source(cycle[0]) == search.walk.start
  require search.walk.path.is_prefix_of(cycle), search.walk.path.size <= at < cycle.size
  decreases cycle.size - at
  claim not search.is_dead_end(search.graph.target(cycle[at]))

  if at + 1 < cycle.size {
    never_meets_dead_end(search, cycle, at + 1)
    prove every i in 0..search.walk.path.size {
      search.graph.target(search.walk.path[i]) == search.graph.source(cycle[i + 1])
    }
  }
}
