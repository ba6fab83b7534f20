// Runs the package at a size where a quadratic step or a recursive search would never finish, and
// prints how long each graph took.
import cycles { Edge }
import random
import unix

const size = 500_000

type Edges = List<Edge<Int, ()>>

data WrongCount { graph: Text, expected: Int, found: Int }
data MemoryGrew { bytes: Int }

fn edges_by(count: Size, ends: fn(Int) -> (Int, Int)) -> Edges {
  List.filled_by(count, i => {
    (from, to) = ends(i)
    Edge { from, to, label: () }
  })
}

fn complete(node_count: Size) -> Edges {
  pairs = edges_by(node_count * node_count, i => (i / node_count, i % node_count))
  pairs.filter(edge => edge.from != edge.to)
}

fn check(graph: Str, take edges: Edges, expected: Int) {
  began = Clock.monotonic()
  search = cycles.find(edges)
  ready = Clock.monotonic()
  found = search.count()
  Console.print("{graph}: set up in {ready - began}, {found} cycles in {Clock.monotonic() - ready}")
  if found != expected { fail WrongCount { graph, expected, found } }
}

fn peak_memory() -> Int {
  :ok(_, _, bytes) = Process.resource_usage() else panic("a process can read its own usage")
  bytes
}

// Keeping even one byte for each cycle would show.
fn check_steady_memory() {
  var rng = random.new(1)
  var search = cycles.find(edges_by(240, _ => (rng.below(60), rng.below(60))))
  _ = search.next_up_to(10)
  before = peak_memory()
  for _ in 0..3_000_000 {
    _ = search.next() else panic("the graph has more cycles than this")
  }

  bytes = peak_memory() - before
  Console.print("3,000,000 cycles raised the peak memory by {bytes} bytes")
  if bytes > 1_000_000 { fail MemoryGrew { bytes } }
}

fn main() {
  check_steady_memory()  // This comes first, since the large graphs would hide any growth.
  check("ten nodes, all joined", complete(10), 1_112_073)
  check("one long ring", edges_by(size, i => (i, (i + 1) % size)), 1)
  check("no cycles", edges_by(2 * size, i => (i / 2, i / 2 + 1 + i % 2)), 0)
  check("separate pairs", edges_by(size, i => (i, i ^ 1)), size / 2)
  check("self-loops on one node", edges_by(size, _ => (0, 0)), size)
  check("a star", edges_by(size, i => (0, i + 1)) + edges_by(size, i => (i + 1, 0)), size)
}
