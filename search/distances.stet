// How many edges it takes to get from each node back to the start of a search, without crossing its
// path. They're found by a breadth-first search backward from the start.
//
// Measuring touches only the nodes that it reaches, and those that it reached last time. So it's
// cheap over a short range, however large the graph is.
import ./components { Components }
import ./digraph { Digraph }
import ./walk { can_cross, is_open }

pub type Distances {
  // This is none for a node that wasn't reached.
  by_node: List<Size?>,
  // The nodes that were reached, nearest first.
  reached: List<Size>,
  // Every node that's no further than this was reached.
  pub readonly range: Int = 0,
  // Which nodes were on the path when it last measured.
  pub readonly avoided: ProofOnly<List<Bool>> = proof_only([]),
  // The passes that its loops have made, for the bound on work.
  pub readonly steps: Int = 0,
}

pub fn Distances.new(node_count: Size) -> Distances {
  claim result.fits(node_count)

  Distances { by_node: List.filled(node_count, none), reached: [] }
}

// Whether this node is known to be more than so many edges from the start.
pub fn Distances.is_beyond(self, node: Size, most: Int) -> Bool {
  proved require node < @by_node.size
  claim result == (most <= @range and not @is_within(node, most))

  most <= @range and not (@by_node[node] is some(distance) and distance <= most)
}

// Finds the nodes that are within this range of the start. A way back may only go through greater
// nodes of the start's component that aren't on the path. If that would take more than max_steps,
// it settles for a shorter range.
pub fn Distances.measure(
  edit self,
  components: Components,
  start: Size,
  is_on_path: [Bool],
  range: Int,
  max_steps: Size? = none,
) {
  proved require @fits(components.reversed.node_count) and is_on_path.size == @by_node.size
  proved require start < @by_node.size
  claim @fits(components.reversed.node_count) and @avoided == is_on_path
  claim @are_exact(components, start) and (@range >= range or max_steps is not none)
  claim 0 <= @steps - old @steps <= components.reversed.node_count + components.reversed.size()

  @clear()
  @avoided = proof_only(is_on_path)
  @range = range
  @by_node[start] = 0
  @reached.push(start)

  reversed = components.reversed
  var done: Size = 0, steps_left = max_steps
  while done < @reached.size {
    decreases @by_node.size - done
    invariant @fits(reversed.node_count) and done <= @reached.size <= @by_node.size
    invariant @are_real(components, start) and @is_queue(done)
    invariant every near in @reached[..done] { @is_expanded(components, start, near) }
    invariant @steps - old @steps
      <= reversed.node_count + @reached[..done].sum(near => reversed.weight(near))

    proof digraph.distinct_nodes_fit(reversed, @reached[..done + 1])
    @steps += 1
    node = @reached[done]
    distance = @by_node[node] else panic("a node that was reached has a distance")
    if distance >= range { return }
    if steps_left is some(left) {
      steps_left = Size.of(left - reversed.weight_of(node))
      if steps_left is none {
        @range = distance
        return
      }
    }

    for edge in reversed.first_edge(node)..reversed.end_edge(node) {
      invariant @fits(reversed.node_count) and done < @reached.size
      invariant @reached[done] == node and @by_node[node] == distance
      invariant @are_real(components, start) and @is_queue(done)
      invariant every near in @reached[..done] { @is_expanded(components, start, near) }
      invariant every number, arc in reversed.edges {
        if arc.from == node and number < edge and is_open(components, start, is_on_path, arc.to) {
          @is_within(arc.to, distance + 1)
        }
      }

      invariant @steps - old @steps
        <= reversed.node_count
          + @reached[..done].sum(near => reversed.weight(near))
          + 1
          + edge
          - reversed.first_edge(node)

      @steps += 1
      source = reversed.edges[edge].to
      if @by_node[source] is none and can_cross(components, start, is_on_path, source) {
        @by_node[source] = distance + 1
        @reached.push(source)
      }
    }

    proof pigeonhole_in_range(@reached, near => near, 0, @by_node.size)
    done += 1
  }

  proof digraph.distinct_nodes_fit(reversed, @reached[..done])

  // No other node has a way back, however long.
  @range = max(range, Size.largest())
}

fn Distances.clear(edit self) {
  proved require @fits(@by_node.size)
  claim @by_node.size == (old @by_node).size and @reached.is_empty()
  claim every distance in @by_node { distance is none }
  claim 0 <= @steps - old @steps <= @by_node.size

  proof pigeonhole_in_range(@reached, node => node, 0, @by_node.size)
  while @reached.pop() is some(node) {
    @steps += 1
    @by_node[node] = none
  }
}

// Whether this node was reached, at no more than this distance.
pub spec fn Distances.is_within(self, node: Int, most: Int) -> Bool {
  0 <= node < @by_node.size and @by_node[node] is some(distance) and distance <= most
}

// The distance of a node that was reached.
pub spec fn Distances.at(self, node: Int) -> Int {
  if 0 <= node < @by_node.size and @by_node[node] is some(distance) { distance } else { -1 }
}

// Whether these are distances for so many nodes, and those that have one are listed once each.
pub spec fn Distances.fits(self, node_count: Int) -> Bool {
  @by_node.size == node_count
    and @reached.all_distinct(node => node)
    and (every node in @reached { node < node_count and @by_node[node] is not none })
    and every node in 0..node_count {
      if @by_node[node] is not none { @reached.has(node) }
    }
}

// Whether each node in range has the length of its shortest way back.
pub spec fn Distances.are_exact(self, components: Components, start: Int) -> Bool {
  @are_real(components, start) and every arc in components.reversed.edges {
    if 0 <= @at(arc.from) < @range and is_open(components, start, @avoided, arc.to) {
      @is_within(arc.to, @at(arc.from) + 1)
    }
  }
}

// No distance is too short, since each node that has one has an edge to a nearer node.
pub spec fn Distances.are_real(self, components: Components, start: Int) -> Bool {
  @at(start) == 0 and every node in 0..@by_node.size {
    if node != start and @at(node) >= 0 {
      is_open(components, start, @avoided, node) and any arc in components.reversed.edges {
        arc.to == node and @is_within(arc.from, @at(node) - 1)
      }
    }
  }
}

// Each open node that has an edge to this one is at most one further.
spec fn Distances.is_expanded(self, components: Components, start: Int, node: Int) -> Bool {
  every arc in components.reversed.edges {
    if arc.from == node and is_open(components, start, @avoided, arc.to) {
      @is_within(arc.to, @at(node) + 1)
    }
  }
}

// The nodes were reached in order of distance, and those that are waiting differ by at most one.
spec fn Distances.is_queue(self, done: Int) -> Bool {
  (every i, node in @reached { @at(node) <= i }) and every j in 0..@reached.size {
    every i in 0..j {
      @at(@reached[i]) <= @at(@reached[j])
        and (i < done or @at(@reached[j]) <= @at(@reached[i]) + 1)
    }
  }
}

// How many items its lists hold.
pub spec fn Distances.item_count(self) -> Int {
  claim if @fits(@by_node.size) { result <= 2 * @by_node.size }

  proof if @fits(@by_node.size) {
    pigeonhole_in_range(@reached, node => node, 0, @by_node.size)
  }

  Distances { by_node, reached, range: _, avoided: _, steps: _ } = self
  by_node.size + reached.size
}
