// Tests of what a filtered search holds. A cycle is written as its positions.
import cycles { Edge, NoSuchEdge, Search, Through }
import sim
import ./narrowed { edges_of, listed }

fn bytes_to_copy<Node: Ordered + Copy>(search: Search<Node, ()>) -> Int {
  var copies = List<Search<Node, ()>>()
  copies.reserve(1)
  sim.bytes_allocated(() => copies.push(search))
}

// test/large.stet does this with a million edges.
test "a copy of a search doesn't hold the edges that were rejected" {
  others = List.filled_by(9900, i => Edge { from: "lib/{i}", to: "lib/{i + 1}", label: () })
  ring = List.filled_by(100, i => {
    Edge { from: "src/{100 + i}", to: "src/{100 + (i + 1) % 100}", label: () }
  })

  search = cycles.find_among(others + ring, name => name.starts_with("src/"))
  expect bytes_to_copy(search) < 50_000
  expect listed(search) == [List.filled_by(100, i => 9900 + i)]
}

test "positions are still those of the whole list" {
  edges = edges_of([(7, 8), (8, 7), (2, 1), (1, 7), (1, 2), (7, 1), (2, 2)])
  through = each(:anything, Through<Int>.edges([6, 5, 2]))
  expect listed(cycles.find_narrowed(edges, through: through, keep: is_small)) == [[4, 2], [6]]
  expect listed(cycles.find_narrowed(edges, through: :edges([5]), keep: is_small)) == []
  expect cycles.find_narrowed(edges, through: :edges([7]), keep: is_small) fails NoSuchEdge {
    position: 7,
  }
}

fn is_small(node: Int) -> Bool { node < 7 }
