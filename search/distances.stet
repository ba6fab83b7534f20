// How many edges it takes to get from each node back to the start of a search, without crossing its
// path. They're found by a breadth-first search backward from the start.
//
// Measuring touches only the nodes that it reaches, and those that it reached last time. So it's
// cheap over a short range, however large the graph is.
import ./components { Components }

pub type Distances {
  // This is none for a node that wasn't reached.
  by_node: List<Size?>,
  // The nodes that were reached, nearest first.
  reached: List<Size>,
  // The passes that its loops have made, for the bound on work.
  pub readonly steps: Int = 0,
}

pub fn Distances.new(node_count: Size) -> Distances {
  Distances { by_node: List.filled(node_count, none), reached: [] }
}

pub fn Distances.of(self, node: Size) -> Size? { @by_node[node] }

pub fn Distances.is_no_further(self, node: Size, other: Size) -> Bool {
  @of(node) is some(distance) and @of(other) is some(others) and distance <= others
}

// Finds the nodes that are within this range of the start. A way back may only go through greater
// nodes of the start's component that aren't on the path.
pub fn Distances.measure(
  edit self,
  components: Components,
  start: Size,
  is_on_path: [Bool],
  range: Int,
) {
  @clear()
  @by_node[start] = 0
  @reached.push(start)

  reversed = components.reversed
  var done: Size = 0
  while done < @reached.size {
    @steps += 1
    node = @reached[done]
    distance = @by_node[node] else panic("a node that was reached has a distance")
    if distance >= range { return }

    for edge in reversed.first_edge(node)..reversed.end_edge(node) {
      @steps += 1
      source = reversed.edges[edge].to
      if @by_node[source] is none and can_cross(components, start, is_on_path, source) {
        @by_node[source] = distance + 1
        @reached.push(source)
      }
    }

    done += 1
  }
}

fn Distances.clear(edit self) {
  while @reached.pop() is some(node) {
    @steps += 1
    @by_node[node] = none
  }
}

// Whether a cycle that begins at the start, and follows the path, could go on through this node.
pub fn can_cross(components: Components, start: Size, is_on_path: [Bool], node: Size) -> Bool {
  node > start and components.are_together(start, node) and not is_on_path[node]
}

// How many items its lists hold.
pub spec fn Distances.item_count(self) -> Int {
  Distances { by_node, reached, steps: _ } = self
  by_node.size + reached.size
}
