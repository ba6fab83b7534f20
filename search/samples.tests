// Graphs for the tests to search.
import ./digraph { Arc, Digraph }

// With so few nodes, generated edges often make cycles, self-loops and parallel edges.
const sample_nodes = 6

pub type SampleNode = Int where 0 <= it < sample_nodes
pub data Sample { ends: List<(SampleNode, SampleNode)> } where ends.size <= 20

pub fn Sample.graph(self) -> Digraph {
  graph_of(sample_nodes, @ends.map(((from, to)) => (Int(from), Int(to))))
}

pub fn graph_of(node_count: Size, ends: [(Int, Int)]) -> Digraph {
  Digraph.new(node_count, ends.map(((from, to)) => Arc { from, to }).sorted_by(arc => arc.from))
}
