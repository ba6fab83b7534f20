// Why a cycle and its reading from what was chosen each determine the other. So a cycle is in just
// one group, however much of it is chosen.

part of cycles

spec fn rotated(cycle: [Size], by: Int) -> [Size] {
  if 0 <= by <= cycle.size { cycle[by..] + cycle[..by] } else { cycle }
}

// Whether the edges at these positions make a simple cycle, wherever it begins.
spec fn is_loop<Node: Ordered, Label>(edges: [Edge<Node, Label>], cycle: [Size]) -> Bool {
  cycle.size > 0
    and (every at in cycle { at < edges.size })
    and (every i in 1..cycle.size { edges[cycle[i - 1]].to == edges[cycle[i]].from })
    and edges[cycle[cycle.size - 1]].to == edges[cycle[0]].from
    and every j in 0..cycle.size {
      every i in 0..j { edges[cycle[i]].from != edges[cycle[j]].from }
    }
}

// Whether they make one that begins with the edge that begins its group.
spec fn is_reading<Node: Ordered, Label>(
  edges: [Edge<Node, Label>],
  through: Through<Node>,
  cycle: [Size],
) -> Bool {
  is_loop(edges, cycle)
    and through.has(edges, cycle[0])
    and every i in 1..cycle.size { through.leads(edges, cycle[0], cycle[i]) }
}

proof fn rotating_keeps_loop<Node: Ordered, Label>(
  edges: [Edge<Node, Label>],
  cycle: [Size],
  by: Int,
) {
  require is_loop(edges, cycle), 0 <= by < cycle.size
  claim is_loop(edges, rotated(cycle, by))
  claim rotated(cycle, by).size == cycle.size and rotated(cycle, by)[0] == cycle[by]
  claim every at in rotated(cycle, by) { cycle.has(at) }
}

proof fn cycle_has_reading<Node: Ordered, Label>(
  edges: [Edge<Node, Label>],
  through: Through<Node>,
  cycle: [Size],
) {
  require is_cycle(edges, cycle), through.is_met_by(edges, cycle)
  claim is_reading(edges, through, through.reading(edges, cycle))
  claim through.reading(edges, cycle).size == cycle.size
  claim every at in through.reading(edges, cycle) { cycle.has(at) }
}

// However a reading is rotated, it's read the same.
proof fn reads_back<Node: Ordered, Label>(
  edges: [Edge<Node, Label>],
  through: Through<Node>,
  reading: [Size],
  by: Int,
) {
  require is_reading(edges, through, reading), 0 <= by < reading.size
  claim through.reading(edges, rotated(reading, by)) == reading

  // The reading's first edge leads all the others, wherever it has moved to.
  prove through.lead_in(edges, rotated(reading, by)) == if by == 0 { 0 } else { reading.size - by }
}

proof fn reading_tells_cycle<Node: Ordered, Label>(
  edges: [Edge<Node, Label>],
  through: Through<Node>,
  cycle: [Size],
) {
  require is_cycle(edges, cycle)
  claim Through<Node>.anything.reading(edges, through.reading(edges, cycle)) == cycle

  reads_back(edges, :anything, cycle, through.lead_in(edges, cycle))
}
