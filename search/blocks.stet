// Johnson's blocking. A node is blocked once the search has found no way from it back to the start
// that avoids the current path. It stays blocked until one of its successors is freed, so the
// search doesn't walk into the same dead end over and over.
import ./digraph { Digraph }

pub type Blocks {
  // A node is blocked if it was blocked in this round, so a new round frees them all at once.
  round: Size,
  blocked_in: List<Size?>,
  // For each node, the edges into it whose sources wait for it to be freed: Johnson's B lists.
  waiting: List<List<Size>>,
  // For each edge, whether it's in one of those lists. Without this they would grow with repeats.
  is_waiting: List<Bool>,
  // The passes that its loops have made, for the bound on work.
  pub readonly steps: Int = 0,
}

pub fn Blocks.new(graph: Digraph) -> Blocks {
  claim result.fits(graph)
  claim every node in 0..graph.node_count { not result.is_blocked(node) }

  Blocks {
    round: 0,
    blocked_in: List.filled(graph.node_count, none),
    waiting: List.filled(graph.node_count, []),
    is_waiting: List.filled(graph.edges.size, false),
  }
}

pub fn Blocks.has(self, node: Size) -> Bool {
  proved require node < @blocked_in.size

  @blocked_in[node] == @round
}

pub fn Blocks.clear(edit self, graph: Digraph) {
  proved require @fits(graph)
  claim @fits(graph)
  claim every node in 0..graph.node_count { not @is_blocked(node) }
  claim @waiting_count() == (old self).waiting_count() and @steps == old @steps

  @round += 1
}

pub fn Blocks.block(edit self, graph: Digraph, node: Size) {
  proved require @fits(graph) and node < graph.node_count
  claim @fits(graph)
  claim every other in 0..graph.node_count {
    @is_blocked(other) == ((old self).is_blocked(other) or other == node)
  }

  claim @steps - old @steps < graph.weight(node)
  claim @waiting_count() < (old self).waiting_count() + graph.weight(node)

  for edge in graph.first_edge(node)..graph.end_edge(node) {
    invariant @fits(graph)
    invariant @waiting_count() <= (old self).waiting_count() + edge - graph.first_edge(node)

    @steps += 1
    if not @is_waiting[edge] {
      @is_waiting[edge] = true
      @waiting[graph.edges[edge].to].push(edge)
    }
  }

  @blocked_in[node] = @round
}

// Frees the blocked nodes that have an edge to this one, then those with an edge to them, and so
// on.
pub fn Blocks.free_behind(edit self, graph: Digraph, node: Size) {
  proved require @fits(graph) and node < graph.node_count
  claim @fits(graph)
  claim every other in 0..graph.node_count {
    if @is_blocked(other) { (old self).is_blocked(other) }
  }

  // No node that's still blocked has an edge to this one, or to one that was freed.
  claim every arc in graph.edges {
    if @is_blocked(arc.from) {
      arc.to != node and @is_blocked(arc.to) == (old self).is_blocked(arc.to)
    }
  }

  // Each node that's freed could reach this one through blocked nodes.
  claim every trap: List<Bool> {
    if (old self).is_cut_off(graph, node, trap) { @frees_none_of(old self, trap) }
  }

  // The work is paid for by the edges that stop waiting.
  claim @waiting_count() <= (old self).waiting_count()
  claim @steps - old @steps <= 1 + 2 * ((old self).waiting_count() - @waiting_count())

  var freed = List<Size>(), current = node
  loop {
    decreases (@waiting.sum(edges => edges.size), freed.size)
    invariant @fits(graph)

    invariant every arc in graph.edges {
      if @is_blocked(arc.from) and arc.to != current and not freed.has(arc.to) {
        arc.to != node and @is_blocked(arc.to) == (old self).is_blocked(arc.to)
      }
    }

    // Each node is freed by an edge to one that can reach the first, so it can too.
    invariant every trap: List<Bool> {
      if (old self).is_cut_off(graph, node, trap) { @frees_none_of(old self, trap) }
    }

    invariant every other in 0..graph.node_count {
      if @is_blocked(other) { (old self).is_blocked(other) }
    }

    invariant current == node or ((old self).is_blocked(current) and not @is_blocked(current))
    invariant every other in freed { (old self).is_blocked(other) and not @is_blocked(other) }
    invariant @steps - old @steps + freed.size
      <= 2 * ((old self).waiting_count() - @waiting_count())

    @steps += 1
    if @waiting[current].pop() is some(edge) {
      @is_waiting[edge] = false
      source = graph.edges[edge].from
      if @has(source) {
        // This step only saves time, in users' releases too.
        prove (old self).is_blocked(source)
        @blocked_in[source] = none
        freed.push(source)
      }
    } else {
      current = freed.pop() else return
    }
  }
}

// What `has` returns, as a claim can say it of any number.
pub spec fn Blocks.is_blocked(self, node: Int) -> Bool {
  0 <= node < @blocked_in.size and @blocked_in[node] == @round
}

// How many edges the waiting lists hold.
pub spec fn Blocks.waiting_count(self) -> Int { @waiting.sum(edges => edges.size) }

// How many items its lists hold.
pub spec fn Blocks.item_count(self) -> Int {
  Blocks { round: _, blocked_in, waiting, is_waiting, steps: _ } = self
  blocked_in.size + waiting.size + @waiting_count() + is_waiting.size
}

// None of the marked nodes can reach this one through blocked nodes, since no such edge leads out.
pub spec fn Blocks.is_cut_off(self, graph: Digraph, node: Size, marks: [Bool]) -> Bool {
  marks.size == graph.node_count and marks.get(node) == false and every arc in graph.edges {
    if marks[arc.from] and (arc.to == node or @is_blocked(arc.to)) { marks[arc.to] }
  }
}

pub spec fn Blocks.frees_none_of(self, before: Blocks, marks: [Bool]) -> Bool {
  every node, is_marked in marks {
    if is_marked and before.is_blocked(node) { @is_blocked(node) }
  }
}

// Whether these are blocks for this graph, in which each blocked node waits on all of its edges,
// and no edge waits twice.
pub spec fn Blocks.fits(self, graph: Digraph) -> Bool {
  @blocked_in.size == graph.node_count
    and @waiting.size == graph.node_count
    and @is_waiting.size == graph.edges.size
    and (every stamp in @blocked_in {
      if stamp is some(round) { round <= @round }
    })
    and (every node, edges in @waiting {
      edges.all_distinct(edge => edge)
        and every edge in edges { graph.target(edge) == node and @is_waiting[edge] }
    })
    and @waiting_count() == @is_waiting.count_of(true)
    and (every edge, arc in graph.edges {
      if @is_waiting[edge] { @waiting[arc.to].has(edge) }
    })
    and every edge, arc in graph.edges {
      if @is_blocked(arc.from) { @is_waiting[edge] }
    }
}
