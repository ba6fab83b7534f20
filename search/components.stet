// The strongly connected components of a graph whose nodes are removed one by one. A cycle never
// leaves its component, and every node of a component with an edge inside it is on a cycle. So a
// search that stays in its start's component either finds a cycle or ends at once.
//
// They're found by Kosaraju's algorithm. A removal splits only the component that it's in, so many
// small components take linear time in all.

part proofs/components, proofs/finish_order, proofs/connected

import ./digraph { Digraph }

pub type Components {
  pub readonly reversed: Digraph,
  // Two nodes are in the same component if they have the same label.
  labels: List<Int>,
  last_label: Int,
  // Scratch space for finish_order, which leaves it all false.
  is_seen: List<Bool>,
  // The passes that its loops have made, for the bound on work.
  pub readonly steps: Int = 0,
}
  claim @labels.size == @reversed.node_count and @is_seen.size == @reversed.node_count
  claim every label in @labels { label <= @last_label }

// A node that a depth-first search has entered, and the next of its edges to try.
data Visit {
  node: Size,
  next_edge: Size,
  // How many nodes the search had finished with when it entered this one.
  finished: ProofOnly<Size>,
}

pub fn Components.new(graph: Digraph) -> Components {
  claim result.fits(graph) and result.are_connected(graph)
  claim every cycle: List<Size> {
    if graph.is_cycle(cycle) { result.keeps_whole(graph, cycle) }
  }

  var components = Components {
    reversed: graph.reversed(),
    labels: List.filled(graph.node_count, 0),
    last_label: 0,
    is_seen: List.filled(graph.node_count, false),
  }

  order = components.finish_order(0, graph.node_count)
  components.split(graph, 0, order)
  components
}

pub fn Components.are_together(self, a: Size, b: Size) -> Bool {
  proved require a < @labels.size and b < @labels.size

  @labels[a] == @labels[b]
}

// Whether a cycle that begins at this start could visit this node on its way back. Only a greater
// node of the start's component will do.
pub fn Components.can_visit(self, start: Size, node: Size) -> Bool {
  proved require start < @labels.size and node < @labels.size

  node > start and @are_together(start, node)
}

// Counts the edges into the nodes that have a way to this start of fewer than max_edges edges,
// through nodes that its cycles could visit. Its cycles within that limit take no other edges.
pub fn Components.edges_in_reach(self, start: Size, max_edges: Size, edit steps: Int) -> Size {
  proved require start < @labels.size
  claim result <= @reversed.edges.size and 0 <= steps - old steps <= @reversed.size()

  // A list with room for every node would take time in proportion to the whole graph.
  var distances = Map<Size, Size>()
  distances[start] = 0
  var reached: List<Size> = [start], done: Size = 0, count: Size = 0
  while done < reached.size {
    decreases @labels.size - done

    // No node is reached twice, which is why this ends.
    invariant done <= reached.size and reached.all_distinct(node => node)
    invariant every node in reached { node < @labels.size and distances.has(node) }
    invariant every _, distance in distances { distance <= max_edges }
    invariant steps - old steps == count + done
    invariant count + done == reached[..done].sum(node => @reversed.weight(node))

    proof pigeonhole_in_range(reached, node => node, 0, @labels.size)
    steps += 1
    node = reached[done]
    distance = (distances.get(node) else panic("a node that was reached has a distance")) + 1
    for edge in @reversed.first_edge(node)..@reversed.end_edge(node) {
      invariant done < reached.size and reached[done] == node and reached.all_distinct(near => near)
      invariant count + done
        == reached[..done].sum(near => @reversed.weight(near)) + edge - @reversed.first_edge(node)

      steps += 1
      count += 1
      source = @reversed.edges[edge].to
      if distance < max_edges and @can_visit(start, source) and not distances.has(source) {
        distances[source] = distance
        reached.push(source)
      }
    }

    done += 1
  }

  proof digraph.distinct_nodes_fit(@reversed, reached[..done])
  proof digraph.their_edges_fit(@reversed, reached[..done])
  count
}

// Puts a node in a component of its own, and splits up the rest of the one that it was in.
pub fn Components.remove(edit self, graph: Digraph, node: Size) {
  proved require @fits(graph) and @are_connected(graph) and node < graph.node_count
  claim @fits(graph) and identical(@reversed, old @reversed)
  claim @are_connected(graph) and @is_alone(node)
  claim every other in 0..graph.node_count {
    if (old self).is_alone(other) { @is_alone(other) }
  }

  // Removing a node that's alone only looks at the edges into it.
  claim @steps - old @steps
    <= if (old self).is_alone(node) { 4 * @reversed.weight(node) } else { 5 * graph.size() }

  // No cycle of greater nodes is split.
  claim every cycle: List<Size> {
    if graph.is_cycle(cycle)
        and graph.source(cycle[0]) > node
        and (old self).keeps_whole(graph, cycle) {
      @keeps_whole(graph, cycle)
    }
  }

  label = @labels[node]
  order = @finish_order(node, node + 1)  // All of its component can reach it, so one root will do.
  proof closed_is_whole(graph, @reversed, @labels, order, node)
  @last_label += 1
  @labels[node] = @last_label
  proof digraph.distinct_nodes_fit(@reversed, order)
  proof digraph.weight_is_within_size(graph, other => @label(other) == label)
  prove if (old self).is_alone(node) {
    order == [node] and weight_with_label(graph, @labels, label) == 0
  }

  @split(graph, label, order)
}

// Searches backward along edges from each root in first_root..end_root, without leaving the root's
// component. Returns the nodes in the order that the search finished with them.
fn Components.finish_order(edit self, first_root: Size, end_root: Size) -> List<Size> {
  proved require end_root <= @labels.size
  proved require @is_idle()
  proved require every root in first_root..end_root { @labels[root] == @labels[first_root] }
  claim @labels == old @labels and @is_idle()
  claim every node in result { node < @labels.size and @label(node) == @label(first_root) }
  claim result.all_distinct(node => node)
  claim is_finish_order(@reversed, result) and is_closed(@reversed, @labels, result)
  claim every root in first_root..end_root { result.has(root) }
  claim if end_root == first_root + 1 { result.last() == first_root }
  claim @steps - old @steps
    <= max(end_root - first_root, 0) + result.sum(node => @reversed.weight(node)) + result.size

  var order = List<Size>(), visits = List<Visit>()
  for root in first_root..end_root {
    invariant is_searched(@reversed, @labels, @is_seen, order, []) and visits.is_empty()
    invariant is_finish_order(@reversed, order)
    invariant every node in order { @label(node) == @label(first_root) }
    invariant every done in first_root..root { @is_seen[done] }
    invariant if root == first_root { order.is_empty() }
    invariant if root == first_root + 1 { order.last() == first_root }
    invariant @steps - old @steps <= root - first_root + order.sum(node => @reversed.weight(node))

    @steps += 1
    if @is_seen[root] { continue }
    prove every node in order { not @reversed.joins(node, root) }
    proof entering(@reversed, order, visits, @first_visit(root, order))

    // The prover finds this by itself here, but not always in a user's release.
    proof digraph.first_edges_ascend(@reversed, root)
    @is_seen[root] = true
    visits.push(@first_visit(root, order))
    while visits.pop() is some(visit) {
      decreases (
        @is_seen.count(is_seen => not is_seen),
        visits.sum(each => @reversed.edges.size + 1 - each.next_edge),
      )
      invariant every each in visits {
        each.node < @labels.size and each.next_edge <= @reversed.edges.size
      }

      invariant is_searched(@reversed, @labels, @is_seen, order, visits)
      invariant is_nested(@reversed, order, visits) and is_finish_order(@reversed, order)
      invariant every node in order { @label(node) == @label(first_root) }
      invariant every each in visits { @label(each.node) == @label(first_root) }
      invariant every done in first_root..root + 1 { @is_seen[done] }
      invariant if visits.is_empty() { order.last() == root } else { visits[0].node == root }
      invariant @steps - old @steps
        <= root
          + 1
          - first_root
          + order.sum(node => @reversed.weight(node))
          + visits.sum(each => tried_edges(@reversed, each))

      @steps += 1
      if visit.next_edge >= @reversed.end_edge(visit.node) {
        proof finishing(@reversed, order, visits, visit)
        order.push(visit.node)
        continue
      }

      proof trying_an_edge(@reversed, order, visits, visit, Visit {
        ..visit,
        next_edge: visit.next_edge + 1,
      })

      visits.push(Visit { ..visit, next_edge: visit.next_edge + 1 })
      node = @reversed.edges[visit.next_edge].to
      if @are_together(root, node) and not @is_seen[node] {
        prove every done in order { not @reversed.joins(done, node) }
        proof entering(@reversed, order, visits, @first_visit(node, order))

        // As for the root.
        proof digraph.first_edges_ascend(@reversed, node)
        @is_seen[node] = true
        visits.push(@first_visit(node, order))
      }
    }
  }

  prove is_closed(@reversed, @labels, order)
  prove every root in first_root..end_root { order.has(root) }
  spec searched = @steps
  for at, node in order {
    invariant every other, is_seen in @is_seen {
      if is_seen { order[at..].has(other) }
    }

    invariant @steps == searched + at

    @steps += 1
    @is_seen[node] = false
  }

  order
}

fn Components.first_visit(self, node: Size, order: [Size]) -> Visit {
  proved require node < @labels.size

  Visit { node, next_edge: @reversed.first_edge(node), finished: proof_only(order.size) }
}

// Gives a new label to each component among the nodes that have this label. Of those that still
// have it, the last in finish order can reach only its own component.
fn Components.split(edit self, graph: Digraph, label: Int, order: [Size]) {
  proved require @fits(graph) and every root in order { root < graph.node_count }
  proved require is_finish_order(@reversed, order) and label <= @last_label
  proved require every node in order[..max(order.size - 1, 0)] { @labels[node] == label }
  proved require is_among(@labels, label, order) and others_are_connected(graph, @labels, label)
  claim @fits(graph) and splits_no_cycle(graph, old self, self)
  claim @are_connected(graph)
  claim every node, was in old @labels { was == label or @labels[node] == was }
  claim every node, was in old @labels { was != label or @labels[node] > old @last_label }
  claim @steps - old @steps <= order.size + weight_with_label(graph, old @labels, label)

  for at, root in reverse order {
    invariant @fits(graph)
      and identical(@reversed, old @reversed)
      and @last_label >= old @last_label
    invariant is_among(@labels, label, order[..at]) and others_are_connected(graph, @labels, label)
    invariant every node, was in old @labels {
      @labels[node] == was or (was == label and @labels[node] > old @last_label)
    }

    invariant @steps - old @steps + weight_with_label(graph, @labels, label)
      <= order.size - at + weight_with_label(graph, old @labels, label)

    // What has been split off has no edge to what's left.
    invariant every arc in graph.edges {
      if (old @labels)[arc.from] == label and @labels[arc.to] == label {
        @labels[arc.from] == label
      }
    }

    @steps += 1
    if @labels[root] == label {
      spec before = @labels
      @split_off(graph, root)
      proof split_off_is_connected(graph, @reversed, order[..at + 1], before, @labels, @last_label)
    }
  }

  prove is_connected(graph, @labels, label)
}

// Gives a new label to all that the root can reach through nodes that share its label.
fn Components.split_off(edit self, graph: Digraph, root: Size) {
  proved require @fits(graph) and root < graph.node_count
  claim @fits(graph) and splits_no_cycle(graph, old self, self)
  claim @last_label == old @last_label + 1
  claim is_split_off(graph, old @labels, @labels, root, @last_label)
  claim @steps - old @steps
    <= weight_with_label(graph, old @labels, (old @labels)[root])
      - weight_with_label(graph, @labels, (old @labels)[root])

  label = @labels[root]
  @last_label += 1
  @labels[root] = @last_label
  proof relabeling_weighs(graph, old @labels, @labels, root)
  var pending: List<Size> = [root]
  while pending.pop() is some(node) {
    decreases @labels.count_of(label) + pending.size
    invariant is_relabeled(old @labels, @labels, label, @last_label) and label < @last_label
    invariant every arc in graph.edges {
      if @labels[arc.from] == @last_label and @labels[arc.to] == label { pending.has(arc.from) }
    }

    invariant @labels[root] == @last_label
      and every other in pending { @label(other) == @last_label }
    invariant is_reached(graph, @labels, root)
    invariant @steps - old @steps + work_to_split(graph, @labels, label, pending)
      <= weight_with_label(graph, old @labels, label)

    @steps += 1
    spec work_left = @labels.count_of(label) + pending.size
    for edge in graph.first_edge(node)..graph.end_edge(node) {
      invariant @labels.count_of(label) + pending.size == work_left
      invariant @labels[root] == @last_label and @labels[node] == @last_label
      invariant is_reached(graph, @labels, root)
      invariant @steps
          - old @steps
          + work_to_split(graph, @labels, label, pending)
          + graph.end_edge(node)
          - edge
        <= weight_with_label(graph, old @labels, label)
      invariant every number, arc in graph.edges {
        if @labels[arc.from] == @last_label and @labels[arc.to] == label {
          pending.has(arc.from) or (arc.from == node and number >= edge)
        }
      }

      @steps += 1
      target = graph.edges[edge].to
      if @labels[target] == label {
        spec before = @labels
        @labels[target] = @last_label
        proof one_more_is_reached(graph, before, @labels, root, edge)
        proof relabeling_weighs(graph, before, @labels, target)
        pending.push(target)
      }
    }
  }

  prove every cycle: List<Size> {
    if graph.is_cycle(cycle) and (old self).keeps_whole(graph, cycle) { @keeps_whole(graph, cycle) }
  } by {
    cycle_moves_together(graph, old self, self, label, cycle)
  }
}

pub spec fn Components.fits(self, graph: Digraph) -> Bool {
  @reversed.is_reverse_of(graph) and @is_idle()
}

// How many items its lists hold.
pub spec fn Components.item_count(self) -> Int {
  Components { reversed, labels, last_label: _, is_seen, steps: _ } = self
  reversed.item_count() + labels.size + is_seen.size
}

pub spec fn Components.label(self, node: Int) -> Int? { @labels.get(node) }

// Whether all of a cycle's nodes are in one component.
pub spec fn Components.keeps_whole(self, graph: Digraph, cycle: [Size]) -> Bool {
  every edge in cycle { @label(graph.target(edge)) == @label(graph.source(cycle[0])) }
}

pub spec fn Components.is_alone(self, node: Int) -> Bool {
  every other, label in @labels { other == node or @label(node) != label }
}

// Whether each component is strongly connected. The bound on work rests on this.
pub spec fn Components.are_connected(self, graph: Digraph) -> Bool {
  every label: Int { is_connected(graph, @labels, label) }
}

// If no edge inside a node's component leads out of some marked nodes, it has all or none of them.
pub proof fn no_part_is_a_trap(components: Components, graph: Digraph, node: Size, marks: [Bool]) {
  require components.fits(graph), components.are_connected(graph)
  require node < graph.node_count, marks.size == graph.node_count
  require every arc in graph.edges {
    if marks[arc.from]
        and components.label(arc.from) == components.label(node)
        and components.label(arc.to) == components.label(node) {
      marks[arc.to]
    }
  }

  claim every other, is_marked in marks {
    if components.label(other) == components.label(node) { is_marked == marks[node] }
  }

  prove is_connected(graph, components.labels, components.labels[node])
}

// Whether each node with this label can reach all the others, through such nodes. That's so if
// there's no way to mark just some of them, so that no edge leads from those to the rest.
spec fn is_connected(graph: Digraph, labels: [Int], label: Int) -> Bool {
  every marks: List<Bool> {
    if is_trap(graph, labels, label, marks) { marks_all_or_none(labels, label, marks) }
  }
}

// No edge between nodes with this label leads out of the marked ones.
spec fn is_trap(graph: Digraph, labels: [Int], label: Int, marks: [Bool]) -> Bool {
  labels.size == graph.node_count and marks.size == labels.size and every arc in graph.edges {
    if labels[arc.from] == label and labels[arc.to] == label and marks[arc.from] { marks[arc.to] }
  }
}

spec fn marks_all_or_none(labels: [Int], label: Int, marks: [Bool]) -> Bool {
  marks.size == labels.size and every a in 0..labels.size {
    every b in 0..labels.size {
      if labels[a] == label and labels[b] == label { marks[a] == marks[b] }
    }
  }
}
