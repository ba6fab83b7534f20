// Johnson's blocking. A node is blocked once the search has found no way from it back to the start
// that avoids the current path. It stays blocked until one of its successors is freed, so the
// search doesn't walk into the same dead end over and over.
import ./digraph { Digraph }

pub type Blocks {
  // A node is blocked if it was blocked in this round, so a new round frees them all at once.
  round: Size,
  blocked_in: List<Size?>,
  // For each node, the edges into it whose sources wait for it to be freed: Johnson's B lists.
  waiting: List<List<Size>>,
  // For each edge, whether it's in one of those lists. Without this they would grow with repeats.
  is_waiting: List<Bool>,
  // The passes that its loops have made, for the tests of the bound on work.
  pub readonly steps: Int = 0,
}

pub fn Blocks.new(graph: Digraph) -> Blocks {
  Blocks {
    round: 0,
    blocked_in: List.filled(graph.node_count, none),
    waiting: List.filled(graph.node_count, []),
    is_waiting: List.filled(graph.edges.size, false),
  }
}

pub fn Blocks.has(self, node: Size) -> Bool { @blocked_in[node] == @round }

pub fn Blocks.clear(edit self) { @round += 1 }

pub fn Blocks.block(edit self, graph: Digraph, node: Size) {
  for edge in graph.first_edge(node)..graph.end_edge(node) {
    @steps += 1
    if not @is_waiting[edge] {
      @is_waiting[edge] = true
      @waiting[graph.edges[edge].to].push(edge)
    }
  }

  @blocked_in[node] = @round
}

// Frees the blocked nodes that have an edge to this one, then those with an edge to them, and so
// on.
pub fn Blocks.free_behind(edit self, graph: Digraph, node: Size) {
  var freed = List<Size>(), current = node
  loop {
    @steps += 1
    if @waiting[current].pop() is some(edge) {
      @is_waiting[edge] = false
      source = graph.edges[edge].from
      if @has(source) {
        @blocked_in[source] = none
        freed.push(source)
      }
    } else {
      current = freed.pop() else return
    }
  }
}
