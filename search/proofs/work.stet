// Why the work between one cycle and the next is linear. work_left is linear in the graph's size,
// and every move lowers it by more than the move costs. Only closing a cycle raises it. Two facts
// make that so:
// - A node that's freed has a way back to the start, so it can't be blocked and freed again before
//   the next cycle.
// - A component is strongly connected, so a start that finds no cycle is alone, and cheap to
//   remove.

part of johnson

spec fn Johnson.work_left(self) -> Int {
  (@graph.edges.size + @graph.size() - progress(@graph, @walk.path, @walk.next_edge))
    + 4 * @credit()
    + 2 * @blocks.waiting_count()
    + 5 * (@graph.size() - @components.reversed.weight_before(@walk.start))
    + if @may_split() { 5 * @graph.size() } else { 0 }
}

// The edges that have been tried from the starts so far, and from the other nodes on the path.
spec fn progress(graph: Digraph, path: [Size], next_edge: Int) -> Int {
  next_edge + path.sum(edge => edge + 1 - first_edge_after(graph, edge))
}

spec fn first_edge_after(graph: Digraph, edge: Int) -> Int {
  graph.weight_before(graph.target(edge)) - graph.target(edge)
}

// Each step back from a node is paid for by that node's weight.
spec fn Johnson.credit(self) -> Int {
  range_list(0, @graph.node_count).sum(node => @credit_of(node))
}

// A node has its weight once if it may yet be blocked, and once if it may yet gain a way back.
spec fn Johnson.credit_of(self, node: Int) -> Int {
  (if @blocks.is_blocked(node) { 0 } else { @graph.weight(node) })
    + if @walk.fruitful_edges == 0 or @can_return(node) { 0 } else { @graph.weight(node) }
}

// Whether this start has been on a cycle with other nodes, so that removing it splits a component.
spec fn Johnson.may_split(self) -> Bool {
  @walk.fruitful_edges > 0 or any edge in 0..(@walk.path.first() else @walk.next_edge) {
    @graph.source(edge) == @walk.start
      and @graph.target(edge) != @walk.start
      and @components.label(@graph.target(edge)) == @components.label(@walk.start)
  }
}

spec fn Johnson.region(self, avoided: [Size]) -> Region {
  Region { graph: @graph, components: @components, start: @walk.start, avoided }
}

// The region that avoids only the fruitful edges' nodes.
spec fn Johnson.fruitful_region(self) -> Region { @region(@walk.path[..@walk.fruitful_edges]) }

spec fn Johnson.can_return(self, node: Int) -> Bool {
  @fruitful_region().has(node) and @fruitful_region().leads_back(node)
}

spec fn Johnson.has_way_back(self) -> Bool {
  @walk.fruitful_edges == 0
    or @fruitful_region().leads_back(@graph.target(@walk.path[@walk.fruitful_edges - 1]))
}

// The path and the blocked nodes are in the start's component, and have no node in common.
spec fn Johnson.blocks_only_off_path(self) -> Bool {
  (every edge in @walk.path {
    @components.label(@graph.target(edge)) == @components.label(@walk.start)
  })
    and every node in 0..@graph.node_count {
      if @blocks.is_blocked(node) {
        node > @walk.start
          and @components.label(node) == @components.label(@walk.start)
          and not @walk.is_on_path[node]
      }
    }
}

spec fn Johnson.blocked_marks(self) -> [Bool] {
  range_list(0, @graph.node_count).map(node => @blocks.is_blocked(node))
}

// With no path to stop them, the blocked nodes would be a trap in the start's component.
proof fn none_is_blocked(search: Johnson) {
  require search.walk.path.is_empty()
  claim every node in 0..search.graph.node_count { not search.blocks.is_blocked(node) }

  if search.walk.start < search.graph.node_count {
    components.no_part_is_a_trap(
      search.components,
      search.graph,
      search.walk.start,
      search.blocked_marks(),
    )
  }
}

proof fn start_is_alone(search: Johnson) {
  require search.walk.start < search.graph.node_count, search.walk.path.is_empty()
  require not search.walk.has_edge_left(search.graph), not search.may_split()
  claim search.components.is_alone(search.walk.start)

  marks = range_list(0, search.graph.node_count).map(node => node == search.walk.start)
  components.no_part_is_a_trap(search.components, search.graph, search.walk.start, marks)
}

proof fn same_credit(before: Johnson, after: Johnson) {
  require identical(after.graph, before.graph)
  require every node in 0..after.graph.node_count {
    after.credit_of(node) == before.credit_of(node)
  }

  claim after.credit() == before.credit()
}

proof fn credit_falls(before: Johnson, after: Johnson, spent: Size) {
  require identical(after.graph, before.graph), spent < after.graph.node_count
  require every node in 0..after.graph.node_count {
    after.credit_of(node) <= before.credit_of(node)
  }

  require after.credit_of(spent) <= before.credit_of(spent) - after.graph.weight(spent)
  claim after.credit() <= before.credit() - after.graph.weight(spent)

  nodes = range_list(0, after.graph.node_count)
  sum_differs_at(
    nodes,
    spent,
    node => before.credit_of(node),
    node => if node == spent { after.credit_of(node) } else { before.credit_of(node) },
  )
}

// A step back from a fruitful tip leaves a larger region, in which every way back is still one.
proof fn way_back_grows(search: Johnson, shorter: [Size], tip: Size) {
  require search.walk.fruitful_edges == search.walk.path.size, search.walk.path.size > 0
  require shorter == search.walk.path[..search.walk.path.size - 1],
    tip == tip_of(search.graph, search.walk.start, search.walk.path)
  claim every node in 0..search.graph.node_count {
    if search.fruitful_region().leads_back(node) { search.region(shorter).leads_back(node) }
  }

  claim search.region(shorter).has(tip) and search.region(shorter).leads_back(tip)
  claim shorter.size == 0
    or search.region(shorter).leads_back(tip_of(search.graph, search.walk.start, shorter))
}

// The nodes that are freed had no way back, and now have one. So does the tip.
proof fn freeing_spends_credit(before: Johnson, after: Johnson, tip: Size) {
  require before.walk.fruitful_edges == before.walk.path.size, before.walk.path.size > 0
  require tip == tip_of(before.graph, before.walk.start, before.walk.path)
  require identical(after.graph, before.graph),
    after.walk.fruitful_edges == before.walk.path.size - 1
  require identical(
    after.fruitful_region(),
    before.region(before.walk.path[..before.walk.path.size - 1]),
  )
  require every trap: List<Bool> {
    if before.blocks.is_cut_off(before.graph, tip, trap) {
      after.blocks.frees_none_of(before.blocks, trap)
    }
  }

  claim after.credit() <= before.credit() - after.graph.weight(tip)

  way_back_grows(before, before.walk.path[..before.walk.path.size - 1], tip)

  // The blocked nodes are a trap, so none of them had a way back.
  prove before.fruitful_region().is_trap(before.blocked_marks())
  prove every node in 0..before.graph.node_count {
    if before.blocks.is_blocked(node) {
      not before.can_return(node) and after.fruitful_region().has(node)
    }
  }

  prove every trap: List<Bool> {
    if after.fruitful_region().is_trap(trap) { after.blocks.frees_none_of(before.blocks, trap) }
  } by {
    prove before.blocks.is_cut_off(before.graph, tip, trap)
  }

  prove every node in 0..before.graph.node_count {
    if before.can_return(node)
        or (before.blocks.is_blocked(node) and not after.blocks.is_blocked(node)) {
      after.can_return(node)
    }
  }

  prove not before.can_return(tip) and after.can_return(tip) and not before.blocks.is_blocked(tip)
  credit_falls(before, after, tip)
}

spec fn path_nodes(graph: Digraph, path: [Size]) -> [Size] {
  path.map(edge => Size.of(graph.target(edge)) else 0)
}

proof fn path_is_short(search: Johnson) {
  claim search.walk.path.size <= search.graph.node_count

  pigeonhole_in_range(
    search.walk.path,
    edge => search.graph.target(edge),
    0,
    search.graph.node_count,
  )
}

proof fn progress_is_within(graph: Digraph, start: Int, path: [Size], next_edge: Int) {
  require is_path(graph, start, path), is_next_edge(graph, tip_of(graph, start, path), next_edge)
  decreases path.size
  claim 0
    <= progress(graph, path, next_edge)
    <= graph.edges.size + path_nodes(graph, path).sum(node => graph.weight(node))

  if path.last() is some(edge) {
    tip = graph.edges[edge].to
    progress_is_within(graph, start, path[..path.size - 1], edge + 1)
    digraph.edges_end_at(graph, tip, next_edge)
    prove path_nodes(graph, path) == path_nodes(graph, path[..path.size - 1]) + [tip]
  }
}

proof fn work_is_linear(search: Johnson) {
  claim 0 <= search.work_left() <= 22 * search.graph.size()

  progress_is_within(search.graph, search.walk.start, search.walk.path, search.walk.next_edge)
  digraph.distinct_nodes_fit(search.graph, path_nodes(search.graph, search.walk.path))
  digraph.weight_is_within_size(search.graph, _ => true)
  prove 0 <= search.credit() <= 2 * search.graph.size()
}
