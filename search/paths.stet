// What both searches share: how a path is closed or marked, and the terms in which they say where
// their walk is and which cycles it has passed.
import ./digraph { Digraph }

// The same as `path + [edge]`, which would copy the path and then move it to make room.
pub fn closed_by(path: [Size], edge: Size) -> List<Size> {
  claim result == path + [edge]

  var cycle = List<Size>()
  cycle.reserve(path.size + 1)
  cycle.extend(path)
  cycle.push(edge)
  cycle
}

// Empties a path and unmarks its nodes, in a step for each of its edges.
pub fn clear_path(graph: Digraph, edit path: List<Size>, edit marks: List<Bool>, edit steps: Int) {
  proved require marks_path(graph, path, marks) and every edge in path { edge < graph.edges.size }
  claim path.is_empty() and marks_path(graph, path, marks)
  claim steps == old steps + (old path).size

  set_marks(graph, path, false, edit marks, edit steps)
  path.clear()
}

// Marks or unmarks the nodes that these edges lead to, in a step for each.
pub fn set_marks(graph: Digraph, edges: [Size], to: Bool, edit marks: List<Bool>, edit steps: Int) {
  proved require marks.size == graph.node_count and every edge in edges { edge < graph.edges.size }
  claim marks.size == graph.node_count and steps == old steps + edges.size
  claim every node, is_marked in marks {
    is_marked
      == if (any edge in edges { graph.target(edge) == node }) { to } else { (old marks)[node] }
  }

  for edge in edges {
    steps += 1
    marks[graph.edges[edge].to] = to
  }
}

// These edges lead on from the start, through greater nodes, and visit none twice.
pub spec fn is_path(graph: Digraph, start: Int, path: [Size]) -> Bool {
  (every edge in path { edge < graph.edges.size and graph.target(edge) > start })
    and (path.size == 0 or graph.source(path[0]) == start)
    and (every i in 1..path.size { graph.target(path[i - 1]) == graph.source(path[i]) })
    and every j in 0..path.size {
      every i in 0..j { graph.target(path[i]) != graph.target(path[j]) }
    }
}

pub spec fn marks_path(graph: Digraph, path: [Size], marks: [Bool]) -> Bool {
  marks.size == graph.node_count and every node, is_marked in marks {
    is_marked == any edge in path { graph.target(edge) == node }
  }
}

pub spec fn tip_of(graph: Digraph, start: Int, path: [Size]) -> Int {
  if path.size == 0 { start } else { graph.target(path[path.size - 1]) }
}

// This is one of the node's edges, or comes just after them.
pub spec fn is_next_edge(graph: Digraph, node: Int, next_edge: Int) -> Bool {
  0 <= next_edge <= graph.edges.size and every edge, arc in graph.edges {
    if edge < next_edge { arc.from <= node } else { arc.from >= node }
  }
}

// Dictionary order: where the lists first differ, a has the lesser item.
pub spec fn is_earlier(a: [Size], b: [Size]) -> Bool {
  any i in 0..min(a.size, b.size) { a[..i] == b[..i] and a[i] < b[i] }
}

// Whether a list comes before `front + [last]` in dictionary order, and isn't just a prefix of it.
pub spec fn is_before(list: [Size], front: [Size], last: Int) -> Bool {
  decreases front.size
  claim if front.is_prefix_of(list) and list.size > front.size {
    result == (list[front.size] < last)
  }

  (front.is_prefix_of(list) and list.size > front.size and list[front.size] < last)
    or (front.size > 0 and is_before(list, front[..front.size - 1], front[front.size - 1]))
}

// A list that isn't before `front + [last + 1]` comes after `front + [last]`.
pub proof fn is_after(list: [Size], front: [Size], last: Size) {
  require not is_before(list, front, last + 1), not list.is_prefix_of(front)
  decreases front.size
  claim is_earlier(front + [last], list)

  if not front.is_prefix_of(list) {
    is_after(list, front[..front.size - 1], front[front.size - 1])
  }
}

// A walk has passed every cycle that begins at an earlier start.
pub proof fn earlier_starts_are_passed(graph: Digraph, start: Int, path: [Size], next_edge: Int) {
  require is_path(graph, start, path), is_next_edge(graph, tip_of(graph, start, path), next_edge)
  decreases path.size
  claim every cycle: List<Size> {
    if graph.is_cycle(cycle) and graph.source(cycle[0]) < start {
      is_before(cycle, path, next_edge)
    }
  }

  if path.last() is some(edge) {
    earlier_starts_are_passed(graph, start, path[..path.size - 1], edge)
  }
}

// It has passed none that begins at a later one.
pub proof fn later_starts_are_left(graph: Digraph, start: Int, path: [Size], next_edge: Int) {
  require is_path(graph, start, path), is_next_edge(graph, tip_of(graph, start, path), next_edge)
  decreases path.size
  claim every cycle: List<Size> {
    if graph.is_cycle(cycle) and graph.source(cycle[0]) > start {
      not is_before(cycle, path, next_edge)
    }
  }

  if path.last() is some(edge) {
    later_starts_are_left(graph, start, path[..path.size - 1], edge)
  }
}
