// Tests of what a filtered search holds. A cycle is written as its positions.
import cycles { Edge, NoSuchEdge, Search, Through }
import sim
import ../search/samples { Sample, SampleNode }
import ./helpers { edges_of, ends_of, listed, name_of }

fn bytes_to_copy<Node: Ordered + Copy>(search: Search<Node, ()>) -> Int {
  var copies = List<Search<Node, ()>>()
  copies.reserve(1)
  sim.bytes_allocated(() => copies.push(search))
}

// test/large.stet does this with a million edges.
test "a copy of a search doesn't hold the edges that were rejected" {
  others = List.filled_by(9900, i => Edge { from: "lib/{i}", to: "lib/{i + 1}", label: () })
  ring = List.filled_by(100, i => {
    Edge { from: "src/{100 + i}", to: "src/{100 + (i + 1) % 100}", label: () }
  })

  search = cycles.find_among(others + ring, name => name.starts_with("src/"))
  expect bytes_to_copy(search) < 50_000
  expect listed(search) == [List.filled_by(100, i => 9900 + i)]
}

// A node that's kept, but has edges only to rejected ones, would be deleted too.
test "a copy costs just what it would had they been deleted first" (
  sample: Sample,
  rejected: List<SampleNode>,
) {
  deleted = rejected.first_items(3).map(name_of)
  edges = edges_of(ends_of(sample))
  left = edges.filter(edge => not deleted.has(edge.from) and not deleted.has(edge.to))
  (max_edges, choice) = (each(2, Size.largest()), each(0..3))
  var filtered =
    cycles.find_narrowed(edges, max_edges, choose(choice, edges), node => not deleted.has(node))
  var plain = cycles.find_narrowed(left, max_edges, choose(choice, left))
  for _ in 0..3 {
    expect bytes_to_copy(filtered) == bytes_to_copy(plain)
    expect filtered.next()?.edges == plain.next()?.edges
  }

  expect bytes_to_copy(cycles.find_among(edges, node => not deleted.has(node)))
    == bytes_to_copy(cycles.find(left))
}

fn choose(choice: Int, edges: [Edge<Int, ()>]) -> Through<Int> {
  match choice {
    0 => :anything
    1 => :nodes([name_of(1), name_of(4)])
    else => :edges(List.filled_by(edges.size, at => at))
  }
}

test "positions are still those of the whole list" {
  edges = edges_of([(7, 8), (8, 7), (2, 1), (1, 7), (1, 2), (7, 1), (2, 2)])
  through = each(:anything, Through<Int>.edges([6, 5, 2]))
  expect listed(cycles.find_narrowed(edges, through: through, keep: is_small)) == [[4, 2], [6]]
  expect listed(cycles.find_narrowed(edges, through: :edges([5]), keep: is_small)) == []
  expect cycles.find_narrowed(edges, through: :edges([7]), keep: is_small) fails NoSuchEdge {
    position: 7,
  }
}

fn is_small(node: Int) -> Bool { node < 7 }
