// Runs the package at a size where a quadratic step or a recursive search would show. It prints how
// long each graph took, and holds its setup and the waits for its first cycles to limits.
import cycles { Cycle, Edge, PassedOver, Search, Through }
import random
import unix

const size = 500_000

// This is some twenty times what the slowest of these graphs takes. It's processor time, so a busy
// machine doesn't add to it.
const longest_wait_per_edge = 1us

// This is also some twenty times the slowest.
const longest_setup_per_edge = 5us

// A whole narrowed run, with its setup, has to take a few seconds at most.
const longest_narrowed_run = 5s

// The proof counts the items in a search's lists. This also covers their spare room, the setup and
// the edges that the script builds. It's about twice what they take.
const most_bytes_per_edge = 320
const most_edges = 3 * size

// Choosing edges makes the search halve each edge, which about doubles the graph.
const most_bytes_per_halved_edge = 2 * most_bytes_per_edge

type Edges = List<Edge<Int, ()>>
type Narrowing = not_narrowed | limit_5 | odd_nodes | odd_edges

data WrongCount { graph: Text, expected: Int, found: Int }
data WrongCycles { graph: Text }
data WrongReport { graph: Text, report: PassedOver }
data MemoryGrew { bytes: Int }
data TooMuchMemory { bytes_per_edge: Int }
data SlowWait { graph: Text, wait: Duration, limit: Duration }
data SlowRun { graph: Text, run: Duration }
data SlowSetup { graph: Text, setup: Duration, limit: Duration }

fn edges_by(count: Size, ends: fn(Int) -> (Int, Int)) -> Edges {
  List.filled_by(count, i => {
    (from, to) = ends(i)
    Edge { from, to, label: () }
  })
}

fn one_edge(from: Int, to: Int) -> Edges { edges_by(1, _ => (from, to)) }

fn chain(length: Size) -> Edges { edges_by(length, i => (i, i + 1)) }

fn ring(length: Size) -> Edges { edges_by(length, i => (i, (i + 1) % length)) }

// The hub has an edge to each of the nodes that follow it.
fn spokes(hub: Int, count: Size) -> Edges { edges_by(count, i => (hub, hub + i + 1)) }

fn reversed(edges: Edges) -> Edges { edges_by(edges.size, i => (edges[i].to, edges[i].from)) }

// All the edges, and then all their reverses.
fn out_and_back(edges: Edges) -> Edges { edges + reversed(edges) }

// Each edge is followed by its reverse.
fn both_ways(edges: Edges) -> Edges {
  edges.flat_map(edge => [edge, Edge { from: edge.to, to: edge.from, label: () }])
}

// Each edge is followed by a parallel one.
fn doubled(edges: Edges) -> Edges { List.filled_by(2 * edges.size, i => edges[i / 2]) }

fn star(hub: Int, count: Size) -> Edges { out_and_back(spokes(hub, count)) }

fn complete(node_count: Size) -> Edges {
  pairs = edges_by(node_count * node_count, i => (i / node_count, i % node_count))
  pairs.filter(edge => edge.from != edge.to)
}

fn check_count(graph: Str, expected: Int, found: Int) {
  if found != expected { fail WrongCount { graph, expected, found } }
}

fn check(graph: Str, take edges: Edges, expected: Int) {
  began = Clock.monotonic()
  search = cycles.find(edges)
  ready = Clock.monotonic()
  found = search.count()
  Console.print("{graph}: set up in {ready - began}, {found} cycles in {Clock.monotonic() - ready}")
  check_count(graph, expected, found)
}

fn processor_time() -> Duration {
  :ok(user, system, _) = Process.resource_usage() else panic("a process can read its own usage")
  1us * (user + system)
}

fn check_first_waits(graph: Str, take edges: Edges, narrowing: Narrowing) {
  edge_count = edges.size
  began = processor_time()
  search = match narrowing {
    :not_narrowed => cycles.find(edges)
    :limit_5 => cycles.find_narrowed(edges, max_edges: 5)
    :odd_nodes => cycles.find_narrowed(edges, through: :nodes(List.filled_by(size, i => 2 * i + 1)))
    :odd_edges =>
      cycles.find_narrowed(edges, through: :edges(List.filled_by(edge_count / 2, i => 2 * i + 1)))
  }

  check_times("{graph}, {narrowing}", edge_count, processor_time() - began, search)
}

fn check_times<Node: Ordered + Copy>(
  graph: Str,
  edge_count: Size,
  setup: Duration,
  take search: Search<Node, ()>,
) {
  setup_limit = longest_setup_per_edge * edge_count
  Console.print("{graph}: set up in {setup} of the {setup_limit} allowed")
  if setup > setup_limit { fail SlowSetup { graph, setup, limit: setup_limit } }

  limit = longest_wait_per_edge * edge_count
  for _ in 0..3 {
    began = processor_time()
    _ = search.next()
    wait = processor_time() - began
    Console.print("{graph}: waited {wait} of the {limit} allowed")
    if wait > limit { fail SlowWait { graph, wait, limit } }
  }
}

// The first three graphs have dead ends inside a component, so their nodes are blocked and freed.
fn check_waits(narrowing: Narrowing) {
  dead_ends = one_edge(0, 1) + star(1, size) + one_edge(1, 0)
  check_first_waits("dead ends around a hub", dead_ends, narrowing)
  check_first_waits("a two-way chain", out_and_back(chain(size)), narrowing)

  // Each node of the ring has an edge into the tail, which leads back only to the ring's second.
  exits = edges_by(size - 1, i => (i + 1, size))
  tail = edges_by(size, i => (size + i, if i + 1 < size { size + i + 1 } else { 1 }))
  check_first_waits("a ring with a tail", ring(size) + exits + tail, narrowing)

  check_first_waits("a ring that falls apart", ring(size), narrowing)
  check_first_waits("starts that are on no cycle", chain(size) + one_edge(size, size), narrowing)
}

// Each node of a ring also has edges to and from a node that the filter rejects.
fn check_filtered_names() {
  length = size / 3
  var edges = List<Edge<Text, ()>>()
  for i in 0..length {
    edges.push(Edge { from: "src/{i}", to: "vendor/{i}", label: () })
    edges.push(Edge { from: "vendor/{i}", to: "src/{i}", label: () })
    edges.push(Edge { from: "src/{i}", to: "src/{(i + 1) % length}", label: () })
  }

  edge_count = edges.size
  began = processor_time()
  search = cycles.find_among(edges, name => name.starts_with("src/"))
  check_times("names, half of them rejected", edge_count, processor_time() - began, search)
}

// Starts a narrowed search, and returns what `use` makes of it. The two are held to one time limit.
fn timed_run<Outcome, E>(
  graph: Str,
  edges: Edges,
  max_edges: Size,
  through: Through<Int>,
  use: fn(take Search<Int, ()>) -> Outcome fails E,
) -> Outcome {
  began = processor_time()
  outcome = use(cycles.find_narrowed(edges, max_edges, through))
  run = processor_time() - began
  Console.print("{graph}: ran for {run} of the {longest_narrowed_run} allowed")
  if run > longest_narrowed_run { fail SlowRun { graph, run } }
  outcome
}

fn check_run(graph: Str, edges: Edges, max_edges: Size, through: Through<Int>, expected: Int) {
  found = timed_run(graph, edges, max_edges, through, search => (take search).count())
  check_count(graph, expected, found)
}

fn every_edge(edges: Edges) -> Through<Int> { :edges(List.filled_by(edges.size, at => at)) }

fn check_narrowed_runs() {
  offers = complete(20) + complete(20)
  check_run("20 currencies, limit 4", offers, 4, :anything, 484_120)
  check_run("20 currencies, limit 4, the greatest chosen", offers, 4, :nodes([19]), 95_836)
  check_run("20 currencies, limit 4, every edge chosen", offers, 4, every_edge(offers), 484_120)

  side = 500
  right = edges_by(side * side, i => (i, i - i % side + (i + 1) % side))
  grid = right + edges_by(side * side, i => (i, (i + side) % (side * side)))
  check_run("a grid, limit 5", grid, 5, :anything, 0)
  check_run("a grid, limit 5, every edge chosen", grid, 5, every_edge(grid), 0)

  long = ring(size)
  check_run("a ring, limit its length", long, size, :anything, 1)
  check_run("a ring, limit one less", long, size - 1, :anything, 0)
  check_run("a ring, every edge chosen", long, Size.largest(), every_edge(long), 1)
  check_run("a ring, every edge chosen, limit its length", long, size, every_edge(long), 1)
  check_run("a ring and one more node", long + one_edge(0, size), size, :anything, 1)

  check_run("a two-way chain, limit 5", out_and_back(chain(size)), 5, :anything, size)

  // This star's hub is its greatest node.
  inward = edges_by(size, i => (i, size))
  check_run("a star, its hub chosen", out_and_back(inward), 3, :nodes([size]), size)
}

// Node 0 is a main currency, and each of the others that it trades with has a local one too.
fn check_markets() {
  count = 100_000
  market = both_ways(spokes(0, count) + edges_by(count, i => (i + 1, count + i + 1)))
  all = cycles.find(market).list()
  for max_edges in [4, 10] {
    graph = "a market, limit {max_edges}"
    check_run(graph, market, max_edges, :anything, 2 * count)
    if cycles.find_narrowed(copy market, max_edges).list() != all { fail WrongCycles { graph } }
  }

  fan = market + both_ways(edges_by(count - 1, i => (i + 1, i + 2)))
  check_run("a market with neighbors, limit 4", fan, 4, :anything, 699_993)
  check_run("a market with neighbors, limit 4, its hub chosen", fan, 4, :nodes([0]), 499_994)
}

// Each loop is a, hub, b, c, with its own three nodes in any order.
fn check_loops_through_a_hub() {
  count = 100_000
  hub = 3 * count
  for (a, b, c) in [(0, 1, 2), (0, 2, 1), (1, 0, 2), (1, 2, 0), (2, 0, 1), (2, 1, 0)] {
    loops = edges_by(count, i => (3 * i + a, hub))
      + edges_by(count, i => (hub, 3 * i + b))
      + edges_by(count, i => (3 * i + b, 3 * i + c))
      + edges_by(count, i => (3 * i + c, 3 * i + a))
    check_run("loops through a hub, order {a}{b}{c}, limit 3", loops, 3, :anything, 0)
  }
}

// Times the setup and the first cycle, and returns that.
fn check_first(graph: Str, edges: Edges, max_edges: Size, length: Size) -> List<Size> {
  first = timed_run(graph, edges, max_edges, :anything, search => (take search).first())
  cycle = first else fail WrongCycles { graph }
  if cycle.edges.size != length { fail WrongCycles { graph } }
  cycle.positions
}

fn check_generous_limits() {
  count = 100_000
  (factors, offsets) = ([2, 3, 7], [1, 2, 3])
  edges = edges_by(3 * count, i => (i / 3, (factors[i % 3] * (i / 3) + offsets[i % 3]) % count))
  graph = "a well mixed graph"
  if check_first("{graph}, limit 90,000", edges, 90_000, 74_042)
      != check_first(graph, edges, Size.largest(), 74_042) {
    fail WrongCycles { graph }
  }

  _ = check_first("{graph}, limit 50,000", edges, 50_000, 49_995)
}

// Takes the first cycle and moves on, which has to be quick, and exact just if that's expected.
fn check_move_on(graph: Str, edges: Edges, max_edges: Size, exact_count: Size?) {
  var search = cycles.find_narrowed(edges, max_edges)
  _ = search.next()
  began = processor_time()
  report = search.move_on()
  (wait, limit) = (processor_time() - began, longest_wait_per_edge * edges.size)
  Console.print("{graph}: passed over {report} in {wait} of the {limit} allowed")
  if wait > limit { fail SlowWait { graph, wait, limit } }
  is_right = if exact_count is some(count) {
    report == :exactly(count)
  } else {
    report is :at_least(_)
  }

  if not is_right { fail WrongReport { graph, report } }
}

// Times a whole run that moves on after each cycle. Each group is checked by its number, its first
// cycle and the report on the rest.
fn check_group_run<E>(
  graph: Str,
  edges: Edges,
  max_edges: Size,
  through: Through<Int>,
  expected: Int,
  check_group: fn(Int, Cycle<Int, ()>, PassedOver) fails E = accept_group,
) {
  groups = timed_run(graph, edges, max_edges, through, search => {
    var found = 0
    while search.next() is some(cycle) {
      check_group(found, cycle, search.move_on())
      found += 1
    }

    found
  })

  check_count(graph, expected, groups)
}

fn accept_group(_number: Int, _first: Cycle<Int, ()>, _report: PassedOver) {}

fn check_moving_on() {
  doubled_ring = doubled(ring(size)) + one_edge(0, size)
  check_move_on("a doubled ring", doubled_ring, Size.largest(), none)
  check_move_on("a doubled ring, limit its length", doubled_ring, size, none)

  // Each of these cycles takes one step to find, and a pass to copy.
  ways_back = chain(size) + edges_by(size, _ => (size, 0))
  check_move_on("a chain with many ways back", ways_back, Size.largest(), none)

  check_move_on("a star", star(0, size), Size.largest(), size - 1)
  check_move_on("a star, limit 3", star(0, size), 3, size - 1)
  check_move_on("a smaller star", both_ways(spokes(0, 100_000)), Size.largest(), 99_999)

  // Each module imports the next three, and each bad import leads 200 modules back.
  bad = edges_by(12, i => (250 * i + 200, 250 * i))
  imports = bad + edges_by(3 * 2997, i => (i / 3, i / 3 + 1 + i % 3))
  check_group_run("12 bad imports, one cycle each", imports, Size.largest(), every_edge(bad), 12)
  check_group_run("12 bad imports, limit 100, one cycle each", imports, 100, every_edge(bad), 12)

  links = doubled(out_and_back(chain(size / 2)))
  check_group_run("a doubled two-way chain, limit 5, one cycle each", links, 5, :anything, size / 2)

  for max_edges in [40, Size.largest()] {
    check_separate_rings(max_edges, :anything)
    check_separate_rings(max_edges, :nodes(List.filled_by(12_500, i => 40 * i)))
  }
}

// Each ring has 40 nodes, and two parallel edges for each step.
fn check_separate_rings(max_edges: Size, through: Through<Int>) {
  graph = "12,500 separate rings, one cycle each"
  edges = edges_by(80 * 12_500, i => (i / 2, i / 80 * 40 + (i / 2 + 1) % 40))
  check_group_run(graph, edges, max_edges, through, 12_500, (number, first, report) => {
    if first.nodes() != List.filled_by(40, i => 40 * number + i) { fail WrongCycles { graph } }
    if not (report is :at_least(count) and count > 10) { fail WrongReport { graph, report } }
  })
}

fn peak_memory() -> Int {
  :ok(_, _, bytes) = Process.resource_usage() else panic("a process can read its own usage")
  bytes
}

// Keeping even one byte for each cycle would show.
fn check_steady_memory(max_edges: Size) {
  var rng = random.new(1)
  var search = cycles.find_narrowed(edges_by(240, _ => (rng.below(60), rng.below(60))), max_edges)
  _ = search.next_up_to(10)
  before = peak_memory()
  for _ in 0..3_000_000 {
    _ = search.next() else panic("the graph has more cycles than this")
  }

  bytes = peak_memory() - before
  Console.print("3,000,000 cycles raised the peak memory by {bytes} bytes")
  if bytes > 1_000_000 { fail MemoryGrew { bytes } }
}

// The filter keeps only the last 100 of a million edges. The setup's peak could hide a few large
// copies, so this makes many, and holds them all to the room that twenty may take.
fn check_filtered_copies() {
  others = List.filled_by(999_900, i => Edge { from: "lib/{i}", to: "lib/{i + 1}", label: () })
  kept = List.filled_by(100, i => {
    Edge { from: "src/{100 + i}", to: "src/{100 + (i + 1) % 100}", label: () }
  })

  search = cycles.find_among(others + kept, name => name.starts_with("src/"))
  before = peak_memory()
  var copies = List<Search<Text, ()>>()
  for _ in 0..200 {
    copies.push(search)
    bytes = peak_memory() - before
    if bytes > 10_000_000 { fail MemoryGrew { bytes } }
  }

  Console.print("200 filtered copies raised the peak memory by {peak_memory() - before} bytes")
  for saved in take copies {
    if saved.map(cycle => cycle.positions) != [List.filled_by(100, i => Size(999_900 + i))] {
      fail WrongCycles { graph: "a ring among rejected edges" }
    }
  }
}

fn check_peak_memory(most_bytes: Int) {
  bytes_per_edge = peak_memory() / most_edges
  Console.print("the peak memory was {bytes_per_edge} bytes for each edge of the largest graph")
  if bytes_per_edge > most_bytes { fail TooMuchMemory { bytes_per_edge } }
}

fn main() {
  // These come first, since the large graphs would hide any growth.
  check_steady_memory(Size.largest())
  check_steady_memory(20)
  check_filtered_copies()
  check_waits(:not_narrowed)
  check_filtered_names()
  check("ten nodes, all joined", complete(10), 1_112_073)
  check("one long ring", ring(size), 1)
  check("no cycles", edges_by(2 * size, i => (i / 2, i / 2 + 1 + i % 2)), 0)
  check("separate pairs", edges_by(size, i => (i, i ^ 1)), size / 2)
  check("self-loops on one node", edges_by(size, _ => (0, 0)), size)
  check("a star", star(0, size), size)
  check_waits(:limit_5)
  check_waits(:odd_nodes)
  check_peak_memory(most_bytes_per_edge)
  check_waits(:odd_edges)
  check_narrowed_runs()
  check_markets()
  check_loops_through_a_hub()
  check_generous_limits()
  check_moving_on()
  check_peak_memory(most_bytes_per_halved_edge)
}
