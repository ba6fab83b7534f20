// The cycles of a graph, found by trying every path. It's written from the spec, and uses none of
// the package's code.

// Each cycle is a list of positions in ends, and begins at its least node. They're in order of that
// node, and then in dictionary order.
pub fn cycles_of(ends: [(Int, Int)]) -> List<List<Int>> {
  var cycles = Set<List<Int>>()
  for first in 0..ends.size { extend_path(ends, [first], edit cycles) }
  cycles.keys().sorted_by(cycle => (ends[cycle[0]].0, cycle[..]))
}

fn extend_path(ends: [(Int, Int)], path: [Int], edit cycles: Set<List<Int>>) {
  nodes = path.map(edge => ends[edge].0)
  tip = ends[path[path.size - 1]].1
  if tip == nodes[0] {
    least = nodes.find_min_by(node => node) else panic("a path has an edge")
    cycles.add(path[least..] + path[..least])
  } else if not nodes.has(tip) {
    for edge, (from, _) in ends {
      if from == tip { extend_path(ends, path + [edge], edit cycles) }
    }
  }
}

test "it finds a self-loop, both parallel edges, and one rotation of each" {
  expect cycles_of([(2, 1), (1, 2), (1, 2), (0, 0), (0, 1)]) == [[3], [1, 0], [2, 0]]
}
