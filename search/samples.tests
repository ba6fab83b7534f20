// Graphs for the tests to search.
import random
import ./digraph { Arc, Digraph }

// With so few nodes, generated edges often make cycles, self-loops and parallel edges.
const sample_nodes = 6

pub type SampleNode = Int where 0 <= it < sample_nodes
pub data Sample { ends: List<(SampleNode, SampleNode)> } where ends.size <= 20

pub fn Sample.graph(self) -> Digraph {
  graph_of(sample_nodes, @ends.map(((from, to)) => (Int(from), Int(to))))
}

pub fn graph_of(node_count: Size, ends: [(Int, Int)]) -> Digraph {
  Digraph.new(node_count, ends.map(((from, to)) => Arc { from, to }).sorted_by(arc => arc.from))
}

pub fn random_graph(seed: u64, node_count: Size, edge_count: Size) -> Digraph {
  var rng = random.new(seed)
  ends = List.filled_by(edge_count, _ => (rng.below(node_count), rng.below(node_count)))
  graph_of(node_count, ends)
}

pub fn both_ways(ends: [(Int, Int)]) -> List<(Int, Int)> {
  ends.flat_map(((from, to)) => [(from, to), (to, from)])
}

// Each of so many nodes but the last has an edge to the next.
pub fn chain(node_count: Size) -> List<(Int, Int)> {
  List.filled_by(node_count - 1, node => (node, node + 1))
}

pub fn ring(node_count: Size) -> List<(Int, Int)> { chain(node_count) + [(node_count - 1, 0)] }

// Every node has an edge to every other.
pub fn complete(node_count: Size) -> Digraph {
  pairs = List.filled_by(node_count * node_count, i => (i / node_count, i % node_count))
  graph_of(node_count, pairs.filter(((from, to)) => from != to))
}

// A chain of diamonds from first to first + 3 * count, which has 2^count paths.
pub fn diamonds(first: Int, count: Size) -> List<(Int, Int)> {
  List.filled_by(count, i => first + 3 * i).flat_map(top => {
    [(top, top + 1), (top, top + 2), (top + 1, top + 3), (top + 2, top + 3)]
  })
}
