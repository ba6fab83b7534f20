// These tests see only what the package's users do.
import cycles { Edge }
import ../search/brute_force
import ../search/samples { Sample, SampleNode }
import ./helpers { ends_of, name_of }

fn edge<Node, Label>(take from: Node, take to: Node, take label: Label) -> Edge<Node, Label> {
  Edge { from, to, label }
}

// Each edge is labeled with its position.
fn labeled_edges(sample: Sample) -> List<Edge<Int, Int>> {
  ends = ends_of(sample)
  List.filled_by(ends.size, position => edge(ends[position].0, ends[position].1, position))
}

fn edges_by_brute_force(edges: [Edge<Int, Int>]) -> List<List<Edge<Int, Int>>> {
  found = brute_force.cycles_of(edges.map(each => (each.from, each.to)))
  found.map(cycle => cycle.map(position => edges[position]))
}

test "it lists what brute force finds, in the documented order" (sample: Sample) {
  edges = labeled_edges(sample)
  found = cycles.find(edges).list()
  expect found.map(cycle => cycle.edges) == edges_by_brute_force(edges)
  expect found.all(cycle => cycle.positions.map(position => Int(position)) == cycle.labels())
}

test "a cycle begins at its least node" {
  found = cycles.find([edge("c", "a", 1), edge("b", "c", 2), edge("a", "b", 3)]).list()
  [cycle] = found else panic("there's one cycle")
  expect cycle.nodes() == ["a", "b", "c"]
  expect cycle.labels() == [3, 2, 1]
  expect cycle.positions == [2, 1, 0]
}

test "each self-loop and each choice of parallel edges is a cycle, even if the edges are equal" {
  search =
    cycles.find([edge(1, 2, ()), edge(1, 2, ()), edge(2, 1, ()), edge(2, 2, ()), edge(2, 2, ())])
  expect search.map(cycle => cycle.positions) == [[0, 2], [1, 2], [3], [4]]
}

test "a graph with no edges or no cycles has no results" {
  expect cycles.find(List<Edge<Int, ()>>()).count() == 0
  expect cycles.find([edge(1, 2, ()), edge(1, 3, ()), edge(2, 3, ())]).count() == 0
}

test "nodes can be as far apart as their type allows" {
  (low, high) = (Int.min_value(), Int.max_value())
  search = cycles.find([edge(high, 0, ()), edge(0, low, ()), edge(low, high, ())])
  expect search.map(cycle => cycle.nodes()) == [[low, high, 0]]
}

test "texts are ordered by their bytes" {
  edges = [edge("9", "a", ()), edge("a", "B", ()), edge("B", "10", ()), edge("10", "9", ())]
  [cycle] = cycles.find(edges).list() else panic("there's one cycle")
  expect cycle.positions == [3, 0, 1, 2] and cycle.nodes() == ["10", "9", "a", "B"]
}

data Version { major: Int, minor: Int }

Version is Ordered

test "a node can be a record, and a label needs no order" {
  (early, late) = (Version { major: 1, minor: 10 }, Version { major: 2, minor: 0 })
  search = cycles.find([edge(late, early, Set.of([1])), edge(early, late, Set<Int>())])
  expect search.map(cycle => cycle.nodes()) == [[early, late]]
}

test "nodes and labels can borrow" {
  text = "b a uses"
  words: List<Str> = text.words().list()
  search = cycles.find([edge(words[0], words[1], words[2]), edge(words[1], words[0], words[2])])
  expect search.map(cycle => cycle.nodes().join(" ")) == ["a b"]
}

test "a copy of a paused search carries on by itself" (sample: Sample, pause: u8) {
  all = cycles.find(labeled_edges(sample)).list()
  taken = min(Int(pause) % 8, all.size)
  var search = cycles.find(labeled_edges(sample))
  for at in 0..taken { expect search.next() == all[at] }
  saved = copy search
  for at in taken..all.size { expect search.next() == all[at] }
  expect search.next() is none and search.next() is none
  expect saved.list() == all[taken..]
}

test "filtering gives the cycles of the graph without the rejected nodes" (
  sample: Sample,
  rejected: List<SampleNode>,
) {
  edges = labeled_edges(sample)
  deleted = rejected.first_items(3).map(name_of)
  left = edges.filter(each => not deleted.has(each.from) and not deleted.has(each.to))
  found = cycles.find_among(edges, node => not deleted.has(node)).list()
  expect found.map(cycle => cycle.edges) == cycles.find(left).map(cycle => cycle.edges)
  expect found.map(cycle => cycle.edges) == edges_by_brute_force(left)

  // The positions are still those of the whole list.
  expect found.all(cycle => cycle.positions.map(position => Int(position)) == cycle.labels())
}

test "the filter is asked about each node once, in order, at the start" {
  var asked = List<Int>()
  edges = [edge(3, 1, ()), edge(1, 3, ()), edge(1, 2, ()), edge(2, 2, ()), edge(3, 4, ())]
  search = cycles.find_among(edges, node => {
    asked.push(node)
    node != 2
  })

  expect asked == [1, 2, 3, 4]
  expect search.map(cycle => cycle.nodes()) == [[1, 3]]
}

test "a filter can reject every node" {
  expect cycles.find_among([edge(1, 1, ())], _ => false).count() == 0
}

data Unknown { node: Int }

fn is_known(node: Int) -> Bool {
  if node > 1 { fail Unknown { node } }
  true
}

test "a filter's failure reaches the caller" {
  expect cycles.find_among([edge(1, 2, ())], is_known) fails Unknown { node: 2 }
}

test "a filter that has failed is asked nothing more" {
  var asked = List<Int>()
  expect cycles.find_among([edge(3, 1, ()), edge(1, 2, ()), edge(2, 3, ())], node => {
    asked.push(node)
    is_known(node)
  }) fails Unknown { node: 2 }

  expect asked == [1, 2]
}

test "batches follow on from each other, and skip nothing" (sample: Sample) {
  all = cycles.find(labeled_edges(sample)).list()
  var search = cycles.find(labeled_edges(sample))
  expect search.next_up_to(0).is_empty()
  for batch in all.chunks(3) { expect search.next_up_to(3) == batch }
  expect search.next_up_to(3).is_empty()
}

test "the largest limit gives all the cycles that there are" (sample: Sample) {
  var search = cycles.find(labeled_edges(sample))
  expect search.next_up_to(Size.largest()) == cycles.find(labeled_edges(sample)).list()
}
