// Tests of moving on, as the package's users see it. A cycle is written as its positions.
import cycles { PassedOver, Search, Through }
import ../search/samples { Sample, SampleNode }
import ./helpers {
  allowed_cycles, doubled_ring, edges_of, ends_of, example, in_groups, lettered, listed, name_of,
}

// Takes one cycle and moves on. Returns that cycle, the report and the rest.
fn after_first<Node: Ordered + Copy>(
  take search: Search<Node, ()>,
) -> (List<Size>, PassedOver, List<List<Int>>) {
  first = search.next() else panic("the search has a cycle")
  passed = search.move_on()
  (first.positions, passed, listed(search))
}

test "moving on after each cycle gives one from each group" {
  var search = cycles.find(example())
  expect search.next()?.positions == [1, 0] and search.move_on() == :exactly(3)
  expect search.next()?.positions == [2, 5, 6] and search.move_on() == :exactly(0)
  expect search.next()?.positions == [4] and search.move_on() == :exactly(0)
  expect search.next() is none and search.move_on() == :exactly(0)
}

test "it passes over nothing before the first cycle, or when asked twice" {
  var search = cycles.find(example())
  expect search.move_on() == :exactly(0)
  expect search.next_up_to(2).map(cycle => cycle.positions) == [[1, 0], [1, 2, 3]]
  expect search.move_on() == :exactly(2)
  expect search.move_on() == :exactly(0)
  expect listed(search) == [[2, 5, 6], [4]]

  var empty = cycles.find(lettered(""))
  expect empty.move_on() == :exactly(0) and empty.next() is none
}

test "it goes by a batch's last cycle, and an empty batch changes nothing" {
  var search = cycles.find(lettered("aa bb bb bb cc"))
  expect search.next_up_to(2).size == 2 and search.next_up_to(0).is_empty()
  expect search.move_on() == :exactly(2)
  expect listed(search) == [[4]]
}

test "with chosen nodes, it goes by the least that's chosen" {
  expect after_first(cycles.find_narrowed(example(), through: :nodes(["c", "b"])))
    == ([1, 0], :exactly(4), [[4]])
  expect after_first(cycles.find_narrowed(example(), through: :nodes(["c"])))
    == ([1, 2, 3], :exactly(4), [])
}

test "with chosen edges, it goes by the lowest that's chosen" {
  expect after_first(cycles.find_narrowed(example(), through: :edges([5, 7])))
    == ([2, 5, 6], :exactly(1), [[1, 2, 7]])
}

test "cycles that a limit or a filter leaves out aren't counted" {
  expect after_first(cycles.find_narrowed(example(), max_edges: 3))
    == ([1, 0], :exactly(2), [[2, 5, 6], [4]])
  search = cycles.find_narrowed(example(), through: :nodes(["c"]), keep: node => node != "a")
  expect after_first(search) == ([4], :exactly(1), [])
}

test "a filter that leaves a chosen node with no edge leaves it no group" {
  edges = lettered("ax xa bc cb cc")
  search = cycles.find_narrowed(edges, through: :nodes(["a", "c"]), keep: node => node != "x")
  expect listed(copy search) == [[2, 3], [4]]
  expect after_first(search) == ([2, 3], :exactly(1), [])
}

test "a chosen edge whose cycles all take an earlier one gets no cycle of its own" {
  var search = cycles.find_narrowed(lettered("ab ba bc cb"), through: :edges([0, 1, 3]))
  expect search.next()?.positions == [0, 1] and search.move_on() == :exactly(0)
  expect search.next()?.positions == [2, 3] and search.move_on() == :exactly(0)
  expect search.next() is none
}

test "a copy moves on by itself" {
  var search = cycles.find(example())
  expect search.next()?.positions == [1, 0]
  var other = copy search
  expect other.move_on() == :exactly(3)
  expect listed(other) == [[2, 5, 6], [4]]
  expect listed(search) == [[1, 2, 3], [1, 2, 5, 8], [1, 2, 7], [2, 5, 6], [4]]
}

test "a node that was a dead end in one group is open in the next" {
  expect after_first(cycles.find(lettered("ab bc cb ba ba cb")))
    == ([0, 3], :exactly(1), [[1, 2], [1, 5]])
}

test "it leaves a group of 2^40 cycles at once, and says that it didn't count them all" {
  edges = doubled_ring()[..80] + edges_of([(3, 2), (41, 41)])
  through: Through<Int> = each(:anything, :nodes([1, 2, 41]), :edges([0, 80, 81]))
  (_, passed, rest) = after_first(cycles.find_narrowed(edges, each(40, Size.largest()), through))
  expect passed is :at_least(count) and 10 < count < 1 << 39
  expect rest == [[2, 80], [3, 80], [81]]
}

test "a small group is counted exactly even if the caller needs no count" {
  var search = cycles.find(example())
  expect search.next()?.positions == [1, 0] and search.move_on(exact_up_to: 0) == :exactly(3)
  expect listed(search) == [[2, 5, 6], [4]]
}

test "the same calls always stop counting at the same cycle" {
  var search = cycles.find(edges_of(samples.complete(8).edges.map(arc => (arc.from, arc.to))))
  expect search.next()?.positions == [0, 7]
  for _ in 0..2 {
    var other = copy search
    expect other.move_on() == :at_least(540) and other.next()?.positions == [8, 15]
  }

  expect search.move_on(exact_up_to: 1_000_000) == :exactly(13_698)
  expect search.next()?.positions == [8, 15]
}

test "a large group is counted exactly if that's cheap, or if the caller asks" {
  var loops = cycles.find(edges_of(List.filled(5000, (0, 0))))
  expect loops.next() is not none and loops.move_on() == :exactly(4999)

  // This ring has 2^14 cycles.
  var ring = cycles.find(edges_of(List.filled_by(28, i => (i / 2, (i / 2 + 1) % 14))))
  expect ring.next() is not none
  var hurried = copy ring
  expect hurried.move_on(exact_up_to: 16_000) == :at_least(16_001)
  expect ring.move_on(exact_up_to: each(16_383, Size.largest())) == :exactly(16_383)
}

// test/large.stet times this with 12,500 rings.
test "moving on from one of many rings doesn't count for long" {
  edges = edges_of(List.filled_by(80 * 200, i => (i / 2, i / 80 * 40 + (i / 2 + 1) % 40)))
  through: Through<Int> = each(:anything, :nodes(List.filled_by(200, ring => 40 * ring)))
  var search = cycles.find_narrowed(edges, each(40, Size.largest()), through)
  for ring in 0..3 {
    expect search.next()?.positions == List.filled_by(40, i => Size(80 * ring + 2 * i))
    expect search.move_on() is :at_least(count) and 10 < count < 200
  }
}

test "a large group that's cheap to count is counted exactly, among others too" {
  star = List.filled_by(3000, i => (-1, -2 - i)).flat_map(((hub, end)) => [(hub, end), (end, hub)])
  edges = edges_of(star + tangles(1, 20))
  var search = cycles.find_narrowed(edges, each(2, 9, Size.largest()), :nodes([-1]))
  expect search.next() is not none and search.move_on() == :exactly(2999)
}

// A random tangle of twelve nodes comes first, and then so many others.
fn tangles(seed: u64, others: Size) -> List<(Int, Int)> {
  tangle = samples.random_graph(seed, 12, 70).edges
  List
    .filled_by(others + 1, i => 12 * i)
    .flat_map(first => { tangle.map(arc => (first + arc.from, first + arc.to)) })
}

// A count goes on until its work is spent, so the same report means the same work.
test "the work of moving on from a tangle doesn't depend on how many others there are" (seed: u64) {
  max_edges = each(9, Size.largest())
  through: Through<Int> = each(:anything, :nodes([3, 5]), :edges([10, 20, 30]))
  var among_few = cycles.find_narrowed(edges_of(tangles(seed, 20)), max_edges, through)
  var among_many = cycles.find_narrowed(edges_of(tangles(seed, 60)), max_edges, through)
  for _ in 0..2 {
    expect among_few.next() == among_many.next()
    expect among_few.move_on() == among_many.move_on()
  }
}

test "a report prints as what it means" {
  expect "{PassedOver.exactly(3)}, {PassedOver.at_least(3)}" == "3, at least 3"
}

type BatchSize = Int where 0 <= it <= 3
type Call = batch(BatchSize) | move_on

// The group that this edge would put a cycle in, if no other edge gave it an earlier one.
fn group_at(ends: [(Int, Int)], through: Through<Int>, at: Int) -> Int? {
  match through {
    :anything => ends[at].0
    :nodes(chosen) => chosen.first_where(node => node == ends[at].0)
    :edges(chosen) => if chosen.has(at) { at } else { none }
  }
}

test "any mix of calls does what it would to brute force's list" (
  sample: Sample,
  calls: List<Call>,
  reject: SampleNode?,
) {
  ends = ends_of(sample)
  rejected: List<Int> = if reject is some(node) { [name_of(node)] } else { [] }
  max_edges = each(3, Size.largest())
  through: Through<Int> = each(
    :anything,
    :nodes([name_of(1), name_of(4)]),
    :edges(List.filled_by(ends.size / 2, i => 2 * i)),
  )

  var search =
    cycles.find_narrowed(edges_of(ends), max_edges, through, node => not rejected.has(node))
  all = in_groups(allowed_cycles(ends, max_edges, rejected), at => group_at(ends, through, at))
  groups = all.map(cycle => cycle.filter_map(at => group_at(ends, through, at)).min())
  var done = 0
  var last_group: Int? = none
  for call in calls {
    if call is :batch(size) {
      batch = search.next_up_to(size).map(cycle => cycle.positions.map(at => Int(at)))
      expect batch == all[done..].first_items(size)
      done += batch.size
      if not batch.is_empty() { last_group = groups[done - 1] }
    } else {
      passed = groups[done..].count(group => group == last_group)
      expect search.move_on() == :exactly(passed)
      done += passed
    }
  }

  expect listed(search) == all[done..]
}
