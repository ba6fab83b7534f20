// What the search keeps true as it goes, and the lemmas that its proofs use.

part of johnson

// These edges lead on from the start, through greater nodes, and visit none twice.
spec fn is_path(graph: Digraph, start: Int, path: [Size]) -> Bool {
  (every edge in path { edge < graph.edges.size and graph.target(edge) > start })
    and (path.size == 0 or graph.source(path[0]) == start)
    and (every i in 1..path.size { graph.target(path[i - 1]) == graph.source(path[i]) })
    and every j in 0..path.size {
      every i in 0..j { graph.target(path[i]) != graph.target(path[j]) }
    }
}

spec fn marks_path(graph: Digraph, path: [Size], marks: [Bool]) -> Bool {
  marks.size == graph.node_count and every node, is_marked in marks {
    is_marked == any edge in path { graph.target(edge) == node }
  }
}

spec fn tip_of(graph: Digraph, start: Int, path: [Size]) -> Int {
  if path.size == 0 { start } else { graph.target(path[path.size - 1]) }
}

// This is one of the node's edges, or comes just after them.
spec fn is_next_edge(graph: Digraph, node: Int, next_edge: Int) -> Bool {
  0 <= next_edge <= graph.edges.size and every edge, arc in graph.edges {
    if edge < next_edge { arc.from <= node } else { arc.from >= node }
  }
}

spec fn Johnson.has_edge_left(self) -> Bool {
  @graph.source(@next_edge) == tip_of(@graph, @start, @path)
}

// Each cycle that begins at the start or later is inside one component.
spec fn keeps_cycles(graph: Digraph, components: Components, start: Int) -> Bool {
  every cycle: List<Size> {
    if graph.is_cycle(cycle) and graph.source(cycle[0]) >= start {
      components.keeps_whole(graph, cycle)
    }
  }
}

spec fn passes_no_cycle(before: Johnson, after: Johnson) -> Bool {
  identical(after.graph, before.graph) and every cycle: List<Size> {
    if after.graph.is_cycle(cycle) { after.has_passed(cycle) == before.has_passed(cycle) }
  }
}

// An edge to this node neither closes a cycle nor may be followed.
spec fn Johnson.is_dead_end(self, node: Int) -> Bool {
  0 <= node < @graph.node_count
    and node != @start
    and (node < @start
      or @components.label(node) != @components.label(@start)
      or @is_on_path[node]
      or @blocks.is_blocked(node))
}

// Every edge from a blocked node leads to a dead end.
spec fn Johnson.blocks_only_dead_ends(self) -> Bool {
  every arc in @graph.edges {
    if @blocks.is_blocked(arc.from) { @is_dead_end(arc.to) }
  }
}

// So does every edge that was tried and given up on, from a node that the path reaches after its
// fruitful edges. That's why such a node can be blocked when it has no edges left.
spec fn Johnson.tried_only_dead_ends(self) -> Bool {
  every i in @fruitful_edges..@path.size {
    every edge, arc in @graph.edges {
      if arc.from == @graph.target(@path[i]) and edge < (@path.get(i + 1) else @next_edge) {
        @is_dead_end(arc.to)
      }
    }
  }
}

// A cycle that went on from the path into a dead end would find that node blocked, and so the next
// one too, and would never get back to the start.
proof fn no_cycle_through_dead_end(search: Johnson, cycle: [Size]) {
  require search.has_edge_left(), search.is_dead_end(search.graph.target(search.next_edge))
  require search.graph.is_cycle(cycle)
  claim not (search.path + [search.next_edge]).is_prefix_of(cycle)

  if (search.path + [search.next_edge]).is_prefix_of(cycle) {
    never_meets_dead_end(search, cycle, search.path.size)
  }
}

proof fn never_meets_dead_end(search: Johnson, cycle: [Size], at: Int) {
  require search.graph.is_cycle(cycle), search.components.keeps_whole(search.graph, cycle)
  require search.graph.source(cycle[0]) == search.start
  require search.path.is_prefix_of(cycle), search.path.size <= at < cycle.size
  decreases cycle.size - at
  claim not search.is_dead_end(search.graph.target(cycle[at]))

  if at + 1 < cycle.size {
    never_meets_dead_end(search, cycle, at + 1)
    prove every i in 0..search.path.size {
      search.graph.target(search.path[i]) == search.graph.source(cycle[i + 1])
    }
  }
}

// A list that isn't before `front + [last + 1]` comes after `front + [last]`.
proof fn is_after(list: [Size], front: [Size], last: Size) {
  require not is_before(list, front, last + 1), not list.is_prefix_of(front)
  decreases front.size
  claim is_earlier(front + [last], list)

  if not front.is_prefix_of(list) {
    is_after(list, front[..front.size - 1], front[front.size - 1])
  }
}
