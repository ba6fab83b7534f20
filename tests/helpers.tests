// The graphs that the tests in this folder search, and the model that they check a search against.
// A cycle is written as its positions.
import cycles { Edge, Search }
import ../search/brute_force
import ../search/samples { Sample, SampleNode }

pub fn edges_of<Node: Copy>(ends: [(Node, Node)]) -> List<Edge<Node, ()>> {
  ends.map(((from, to)) => Edge { from, to, label: () })
}

// Each word is an edge, from its first letter to its second.
pub fn lettered(words: Str) -> List<Edge<Text, ()>> {
  words.words().map(word => Edge { from: word[..1], to: word[1..], label: () })
}

pub fn example() -> List<Edge<Text, ()>> { lettered("ba ab bc ca cc cd db ca da") }

// Nodes 1 to 40 make a ring with 2^40 cycles, and 0 is on one cycle of two edges.
pub fn doubled_ring() -> List<Edge<Int, ()>> {
  edges_of(List.filled_by(80, i => (i / 2 + 1, (i / 2 + 1) % 40 + 1)) + [(1, 0), (0, 1)])
}

// The nodes are spread out, and some are negative, so that they differ from the numbers that the
// search gives them.
pub fn name_of(node: SampleNode) -> Int { 20 - 7 * node }

pub fn ends_of(sample: Sample) -> List<(Int, Int)> {
  sample.ends.map(((from, to)) => (name_of(from), name_of(to)))
}

pub fn listed<Node: Ordered + Copy>(take search: Search<Node, ()>) -> List<List<Int>> {
  (take search).map(cycle => cycle.positions.map(position => Int(position)))
}

// What brute force finds, without the cycles that are too long or have a rejected node.
pub fn allowed_cycles(ends: [(Int, Int)], max_edges: Size, rejected: [Int]) -> List<List<Int>> {
  brute_force.cycles_of(ends).filter(cycle => {
    cycle.size <= max_edges and not cycle.any(at => rejected.has(ends[at].0))
  })
}

// Keeps the cycles that have an edge in some group, and sorts them by the least such group, and
// then by their positions from that edge onward.
pub fn in_groups(all: [List<Int>], group_of: fn(Int) -> Int?) -> List<List<Int>> {
  var keyed = List<(Int, List<Int>, List<Int>)>()
  for cycle in all {
    group = cycle.filter_map(at => group_of(at)).min() else continue
    first = cycle.find_where(at => group_of(at) == group) else panic("an edge is in that group")
    keyed.push((group, cycle[first..] + cycle[..first], cycle))
  }

  keyed.sorted().map(each => each.2)
}
