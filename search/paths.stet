// The terms in which a walk says where it is and which cycles it has passed.
import ./digraph { Digraph }

// These edges lead on from the start, through greater nodes, and visit none twice.
pub spec fn is_path(graph: Digraph, start: Int, path: [Size]) -> Bool {
  (every edge in path { edge < graph.edges.size and graph.target(edge) > start })
    and (path.size == 0 or graph.source(path[0]) == start)
    and (every i in 1..path.size { graph.target(path[i - 1]) == graph.source(path[i]) })
    and every j in 0..path.size {
      every i in 0..j { graph.target(path[i]) != graph.target(path[j]) }
    }
}

pub spec fn marks_path(graph: Digraph, path: [Size], marks: [Bool]) -> Bool {
  marks.size == graph.node_count and every node, is_marked in marks {
    is_marked == any edge in path { graph.target(edge) == node }
  }
}

pub spec fn tip_of(graph: Digraph, start: Int, path: [Size]) -> Int {
  if path.size == 0 { start } else { graph.target(path[path.size - 1]) }
}

// This is one of the node's edges, or comes just after them.
pub spec fn is_next_edge(graph: Digraph, node: Int, next_edge: Int) -> Bool {
  0 <= next_edge <= graph.edges.size and every edge, arc in graph.edges {
    if edge < next_edge { arc.from <= node } else { arc.from >= node }
  }
}

// Dictionary order: where the lists first differ, a has the lesser item.
pub spec fn is_earlier(a: [Size], b: [Size]) -> Bool {
  any i in 0..min(a.size, b.size) { a[..i] == b[..i] and a[i] < b[i] }
}

// Whether a list comes before `front + [last]` in dictionary order, and isn't just a prefix of it.
pub spec fn is_before(list: [Size], front: [Size], last: Int) -> Bool {
  decreases front.size
  claim if front.is_prefix_of(list) and list.size > front.size {
    result == (list[front.size] < last)
  }

  (front.is_prefix_of(list) and list.size > front.size and list[front.size] < last)
    or (front.size > 0 and is_before(list, front[..front.size - 1], front[front.size - 1]))
}

// A list that isn't before `front + [last + 1]` comes after `front + [last]`.
pub proof fn is_after(list: [Size], front: [Size], last: Size) {
  require not is_before(list, front, last + 1), not list.is_prefix_of(front)
  decreases front.size
  claim is_earlier(front + [last], list)

  if not front.is_prefix_of(list) {
    is_after(list, front[..front.size - 1], front[front.size - 1])
  }
}

// A walk has passed every cycle that begins at an earlier start.
pub proof fn earlier_starts_are_passed(graph: Digraph, start: Int, path: [Size], next_edge: Int) {
  require is_path(graph, start, path), is_next_edge(graph, tip_of(graph, start, path), next_edge)
  decreases path.size
  claim every cycle: List<Size> {
    if graph.is_cycle(cycle) and graph.source(cycle[0]) < start {
      is_before(cycle, path, next_edge)
    }
  }

  if path.last() is some(edge) {
    earlier_starts_are_passed(graph, start, path[..path.size - 1], edge)
  }
}

// It has passed none that begins at a later one.
pub proof fn later_starts_are_left(graph: Digraph, start: Int, path: [Size], next_edge: Int) {
  require is_path(graph, start, path), is_next_edge(graph, tip_of(graph, start, path), next_edge)
  decreases path.size
  claim every cycle: List<Size> {
    if graph.is_cycle(cycle) and graph.source(cycle[0]) > start {
      not is_before(cycle, path, next_edge)
    }
  }

  if path.last() is some(edge) {
    later_starts_are_left(graph, start, path[..path.size - 1], edge)
  }
}
