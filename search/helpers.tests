// What the tests hold a search of a numbered graph to.
import ./brute_force
import ./digraph { Digraph }

// Each cycle is a list of the graph's edges' numbers.
pub fn by_brute_force(graph: Digraph) -> List<List<Int>> {
  brute_force.cycles_of(graph.edges.map(arc => (Int(arc.from), Int(arc.to))))
}

// The size that work should be linear in.
pub fn size_of(graph: Digraph) -> Int { graph.node_count + graph.edges.size }
