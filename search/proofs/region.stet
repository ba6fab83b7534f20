// The terms in which both searches' proofs say that a node has a way back to the start.
import ../components { Components }
import ../digraph { Digraph }

// Where a way back may go: through greater nodes of the start's component, avoiding those that some
// edges lead to.
pub spec data Region { graph: Digraph, components: Components, start: Int, avoided: List<Size> }

pub spec fn Region.has(self, node: Int) -> Bool {
  node > @start
    and @components.label(node) == @components.label(@start)
    and every edge in @avoided { @graph.target(edge) != node }
}

pub spec fn Region.avoiding(self, avoided: [Size]) -> Region { Region { ..self, avoided } }

// No edge leads from a marked node to the start, or to an unmarked node of the region.
pub spec fn Region.is_trap(self, marks: [Bool]) -> Bool {
  marks.size == @graph.node_count and every arc in @graph.edges {
    if marks[arc.from] { arc.to != @start and (marks[arc.to] or not @has(arc.to)) }
  }
}

// A node that's in no trap has a way through the region to the start.
pub spec fn Region.leads_back(self, node: Int) -> Bool {
  every marks: List<Bool> {
    if @is_trap(marks) { marks.get(node) != true }
  }
}

// Whether at most so many edges lead from this node through the region to the start.
pub spec fn Region.leads_back_within(self, node: Int, room: Int) -> Bool {
  decreases room

  if node == @start { return room >= 0 }
  room > 0
    and @has(node)
    and any arc in @graph.edges { arc.from == node and @leads_back_within(arc.to, room - 1) }
}
