// Lists the simple cycles of a directed graph, one at a time, by Johnson's algorithm.
//
//     for cycle in cycles.find(edges) { Console.print("{cycle.nodes()}") }
//
// A simple cycle visits no node twice. A self-loop is one, and cycles that take different parallel
// edges are different. There may be exponentially many, but the work between one and the next is
// linear in the graph's size, and so is the memory that a search holds.

pub module

import ./search/digraph { Arc, Digraph }
import ./search/johnson { Johnson }

// The search never looks at a label. If you have no use for one, write `label: ()`.
pub data Edge<Node, Label> { from: Node, to: Node, label: Label }

// Each edge ends where the next begins, and the last ends where the first begins, which is at the
// cycle's least node.
pub data Cycle<Node, Label> {
  edges: List<Edge<Node, Label>>,
  // Where each of those was in the list that you gave. This tells equal edges apart.
  positions: List<Size>,
}

// The nodes in the order that the cycle visits them. The first isn't repeated at the end.
pub fn Cycle.nodes<Node: Copy, Label>(self) -> List<Node> { @edges.map(edge => edge.from) }

pub fn Cycle.labels<Node, Label: Copy>(self) -> List<Label> { @edges.map(edge => edge.label) }

// A paused search. It has its own copy of the graph, so you can keep it for as long as you like,
// and a copy of it carries on from the same place by itself.
pub type Search<Node: Copy, Label: Copy> {
  edges: List<Edge<Node, Label>>,
  // For each edge of the numbered graph, its position in edges.
  positions: List<Size>,
  johnson: Johnson,
}

// Starts a search of the graph that has these edges. This sorts the nodes, and finds no cycle yet.
//
// The cycles come in order of their least nodes. Those that share one come in dictionary order of
// their edges' positions. A node has to be a Key, which rules out floats, since NaN has no order.
pub fn find<Node: Ordered + Key + Copy, Label: Copy>(
  take edges: List<Edge<Node, Label>>,
) -> Search<Node, Label> {
  find_among(edges, _ => true)
}

// Like find, but as if the nodes that keep rejects had been deleted, along with their edges. It
// asks about each node once, in ascending order, before it returns. If keep fails, so does this.
pub fn find_among<Node: Ordered + Key + Copy, Label: Copy, E>(
  take edges: List<Edge<Node, Label>>,
  keep: fn(Node) -> Bool fails E,
) -> Search<Node, Label> fails E {
  nodes = sorted_nodes(edges).filter(keep)
  links = links_between(edges, nodes)
  graph = Digraph.new(nodes.size, links.map(link => link.arc))
  Search { edges, positions: links.map(link => link.position), johnson: Johnson.new(graph) }
}

pub Search<Node: Copy, Label: Copy> is Iterator {
  // Returns the next cycle. Once there are no more, it returns none every time.
  fn next(edit self) -> Cycle<Node, Label>? {
    numbers = try @johnson.next()
    positions = numbers.map(number => @positions[number])
    Cycle { edges: positions.map(position => @edges[position]), positions }
  }
}

// Returns the next few cycles. It returns fewer than limit only if there are no more.
pub fn Search.next_up_to(edit self, limit: Size) -> List<Cycle<Node, Label>> {
  var found = List<Cycle<Node, Label>>()
  while found.size < limit and @next() is some(cycle) { found.push(cycle) }
  found
}

// Every node that an edge names, once each, in ascending order.
fn sorted_nodes<Node: Ordered + Key + Copy, Label>(edges: [Edge<Node, Label>]) -> List<Node> {
  var nodes = Set<Node>()
  for edge in edges {
    nodes.add(edge.from)
    nodes.add(edge.to)
  }

  nodes.keys().sorted()
}

// One of the caller's edges, with its nodes replaced by their numbers.
data Link { position: Size, arc: Arc }

// Returns the edges that join two of these nodes, which are numbered as they come. The result is in
// order of source, and then of position.
fn links_between<Node: Key + Copy, Label>(edges: [Edge<Node, Label>], nodes: [Node]) -> List<Link> {
  claim every link in result { link.arc.from < nodes.size and link.arc.to < nodes.size }
  claim every j in 0..result.size {
    every i in 0..j { result[i].arc.from <= result[j].arc.from }
  }

  var numbers = Map<Node, Size>()
  for number, node in nodes {
    invariant every _, known in numbers { known < number }

    numbers[node] = number
  }

  var links = List<Link>()
  for position, edge in edges {
    invariant every link in links { link.arc.from < nodes.size and link.arc.to < nodes.size }

    if numbers.get(edge.from) is some(from) and numbers.get(edge.to) is some(to) {
      links.push(Link { position, arc: Arc { from, to } })
    }
  }

  links.sort_by_int(link => link.arc.from)
  links
}
