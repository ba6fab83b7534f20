// The laws that take several calls to state. This file has no `pub module` line, so the package's
// users can't import it.

// This covers the whole package. In cycles.stet, it could give users' releases proofs to redo.
must only panic explicitly

part proofs/proved

import ./cycles { Cycle, Edge, PassedOver, Search, Through, comes_before, is_cycle }
import ./search/groups { Tally }

// Run to the end, a search gives each cycle that avoids the rejected nodes once, and nothing else.
pub fn run_to_end<Node: Ordered + Key + Copy>(
  edges: [Edge<Node, Int>],
  rejected: Set<Node>,
) -> List<List<Size>> {
  claim every cycle: List<Size> { result.has(cycle) == is_wanted(edges, rejected, cycle) }
  claim every j in 0..result.size {
    every i in 0..j { result[i] != result[j] }
  }

  // They come by least node, and then in dictionary order of positions.
  claim is_in_order(edges, result)

  list_the_rest(cycles.find_among(edges, node => not rejected.has(node)))
}

// Filtering gives the same cycles as deleting the rejected nodes' edges first, in the same order.
pub fn filter_and_delete<Node: Ordered + Key + Copy>(
  edges: [Edge<Node, Int>],
  rejected: Set<Node>,
) -> ProofOnly<Bool> {
  claim result

  left = edges.filter(edge => not rejected.has(edge.from) and not rejected.has(edge.to))
  by_filtering = run_to_end(edges, rejected)
  by_deleting = list_the_rest(cycles.find(copy left))
  proof deleting_renumbers(edges, rejected, left, by_filtering, by_deleting)
  proof_only(
    by_filtering.size == by_deleting.size and every i in 0..by_filtering.size {
      by_filtering[i].map(at => edges[at]) == by_deleting[i].map(at => left[at])
    },
  )
}

// Run to the end, a narrowed search gives each of those cycles that meets its limit and its choice
// once, and nothing else. It's refused just when a chosen position is outside the list.
pub fn run_narrowed<Node: Ordered + Key + Copy>(
  edges: [Edge<Node, Int>],
  rejected: Set<Node>,
  max_edges: Size,
  through: Through<Node>,
) -> List<List<Size>> {
  claim fails == (through is :edges(chosen) and not chosen.all(at => at < edges.size))
  claim if succeeds {
    every cycle: List<Size> {
      result.has(cycle)
        == (is_wanted(edges, rejected, cycle)
          and cycle.size <= max_edges
          and passes_through(edges, through, cycle))
    }
  }

  claim if succeeds {
    every j in 0..result.size {
      every i in 0..j { result[i] != result[j] }
    }
  }

  // They come in groups, in an order that the limit has no part in.
  claim if succeeds { is_in_groups(edges, through, result) }

  list_the_rest(cycles.find_narrowed(edges, max_edges, through, node => not rejected.has(node)))
}

// The limit and the choice that find_narrowed is given.
pub data Narrowing<Node> { max_edges: Size, through: Through<Node> }

// Each call that changes a search, with its argument.
pub type Call = next | next_up_to(Size) | move_on(Size)

// However a search is narrowed, and whatever is then asked of it, what it holds is linear in the
// number of edges that were kept.
pub fn held_after<Node: Ordered + Key + Copy>(
  edges: [Edge<Node, Int>],
  rejected: Set<Node>,
  narrowing: Narrowing<Node>?,
  calls: [Call],
) -> Search<Node, Int> {
  spec items_per_edge = if narrowing?.through is some(:edges(_)) { 35 } else { 22 }

  claim if narrowing is none { succeeds }
  claim if succeeds {
    result.item_count() <= items_per_edge * kept_count(edges, rejected) + 2
  }

  var search = if narrowing is some(Narrowing { max_edges, through }) {
    cycles.find_narrowed(edges, max_edges, through, node => not rejected.has(node))
  } else {
    cycles.find_among(edges, node => not rejected.has(node))
  }

  spec start = search
  for call in calls {
    invariant search.is_valid() and search.has_same_task(start)

    match call {
      :next => _ = search.next()
      :next_up_to(limit) => _ = search.next_up_to(limit)
      :move_on(exact_up_to) => _ = search.move_on(exact_up_to)
    }
  }

  search
}

data MovedOn<Node> { taken: List<Cycle<Node, Int>>, report: PassedOver, rest: List<List<Size>> }

// A user takes a batch from a search, moves on, and runs it to the end.
fn take_and_move_on<Node: Ordered + Copy>(
  take search: Search<Node, Int>,
  limit: Size,
  exact_up_to: Size,
) -> MovedOn<Node> {
  proved require search.is_valid()
  spec edges = (old search).graph_edges()
  spec through = (old search).choice()

  // The rest is just the later groups, each of them whole, and in the same order as ever.
  claim if result.taken.last() is some(last) {
    every cycle: List<Size> {
      result.rest.has(cycle)
        == ((old search).has_left(cycle)
          and through.comes_before(edges, last.positions, cycle)
          and not through.share_group(edges, last.positions, cycle))
    }
  }

  claim is_in_groups(edges, through, result.rest)

  // The report is true of the cycles that the user never got.
  claim result.report.is_true_of(cycle => was_missed(old search, result, cycle))

  taken = search.next_up_to(limit)
  spec paused = search
  report = search.move_on(exact_up_to)
  moved = MovedOn { taken, report, rest: list_the_rest(search) }
  prove every cycle: List<Size> {
    was_missed(old search, moved, cycle) == paused.has_left_in_group(cycle)
  }

  prove every tally: Tally {
    if tally.shows(moved.report, cycle => paused.has_left_in_group(cycle)) {
      tally.shows(moved.report, cycle => was_missed(old search, moved, cycle))
    }
  } by {
    prove every cycle in tally.cycles { cycle.size <= edges.size } by {
      pigeonhole_in_range(cycle, at => at, 0, edges.size)
    }
  }

  moved
}

spec fn was_missed<Node: Ordered + Copy>(
  search: Search<Node, Int>,
  moved: MovedOn<Node>,
  cycle: [Size],
) -> Bool {
  search.has_left(cycle)
    and not moved.rest.has(cycle)
    and every each in moved.taken { each.positions != cycle }
}

fn list_the_rest<Node: Ordered + Copy>(take search: Search<Node, Int>) -> List<List<Size>> {
  proved require search.is_valid()
  claim every cycle: List<Size> { result.has(cycle) == (old search).has_left(cycle) }
  claim is_in_groups((old search).graph_edges(), (old search).choice(), result)

  var listed = List<List<Size>>()
  while search.next() is some(found) {
    invariant every cycle: List<Size> {
      (old search).has_left(cycle) == (listed.has(cycle) or search.has_left(cycle))
    }

    invariant every cycle: List<Size> {
      if search.has_left(cycle) {
        every earlier in listed {
          search.choice().comes_before(search.graph_edges(), earlier, cycle)
        }
      }
    }

    listed.push(found.positions)
  }

  listed
}

spec fn is_in_order<Node: Ordered>(edges: [Edge<Node, Int>], listed: [List<Size>]) -> Bool {
  every j in 0..listed.size {
    every i in 0..j { comes_before(edges, listed[i], listed[j]) }
  }
}

spec fn is_in_groups<Node: Ordered>(
  edges: [Edge<Node, Int>],
  through: Through<Node>,
  listed: [List<Size>],
) -> Bool {
  every j in 0..listed.size {
    every i in 0..j { through.comes_before(edges, listed[i], listed[j]) }
  }
}

// A cycle passes through a node if one of its edges leaves it.
spec fn passes_through<Node: Ordered>(
  edges: [Edge<Node, Int>],
  through: Through<Node>,
  cycle: [Size],
) -> Bool {
  match through {
    :anything => true
    :nodes(chosen) => any at in cycle { at < edges.size and chosen.has(edges[at].from) }
    :edges(chosen) => any at in chosen { cycle.has(at) }
  }
}

spec fn is_wanted<Node: Ordered + Key>(
  edges: [Edge<Node, Int>],
  rejected: Set<Node>,
  cycle: [Size],
) -> Bool {
  is_cycle(edges, cycle) and every at in cycle { not rejected.has(edges[at].from) }
}

// How many edges would be left if the rejected nodes were deleted.
spec fn kept_count<Node: Ordered + Key>(edges: [Edge<Node, Int>], rejected: Set<Node>) -> Int {
  edges.count(edge => not rejected.has(edge.from) and not rejected.has(edge.to))
}

// A generic function is proved for the types that something calls it with.
pub fn with_numbers(
  edges: [Edge<Int, Int>],
  rejected: Set<Int>,
  limit: Size,
  through: Through<Int>,
) {
  make_each_call(edges, rejected, limit, through)
}

pub fn with_names(
  edges: [Edge<Text, Int>],
  rejected: Set<Text>,
  limit: Size,
  through: Through<Text>,
) {
  make_each_call(edges, rejected, limit, through)
}

fn make_each_call<Node: Ordered + Key + Copy>(
  edges: [Edge<Node, Int>],
  rejected: Set<Node>,
  limit: Size,
  through: Through<Node>,
) {
  _ = filter_and_delete(edges, rejected)
  var search = cycles.find(edges)
  for cycle in search.next_up_to(limit) { _ = (cycle.nodes(), cycle.labels()) }
  _ = run_narrowed(edges, rejected, limit, through)
  _ = held_after(edges, rejected, Narrowing { max_edges: limit, through }, [:next])
  _ = take_and_move_on(cycles.find_narrowed(edges, limit, through), limit, limit)
}

// The laws above would hold even if is_cycle left out cycles that a user cares about. These two say
// that it doesn't: a self-loop counts, and so does any loop that repeats no node, however it's
// written down, once it's rotated to its least node.

pub proof fn a_self_loop_counts(edges: [Edge<Int, Int>], at: Size) {
  require at < edges.size, edges[at].from == edges[at].to
  claim is_cycle(edges, [at])
}

pub proof fn every_loop_counts(edges: [Edge<Int, Int>], walk: [Size], least: Size) {
  require least < walk.size, every at in walk { at < edges.size }
  require every i in 1..walk.size { edges[walk[i - 1]].to == edges[walk[i]].from }
  require edges[walk[walk.size - 1]].to == edges[walk[0]].from
  require every j in 0..walk.size {
    every i in 0..j { edges[walk[i]].from != edges[walk[j]].from }
  }

  require every at in walk { edges[walk[least]].from <= edges[at].from }
  claim is_cycle(edges, walk[least..] + walk[..least])
}

// The order of a narrowed search is defined by a cycle's reading, which is easy to get wrong. These
// say without it that the groups ascend, and that no limit could put two cycles the other way
// round.

pub proof fn chosen_nodes_ascend(edges: [Edge<Int, Int>], chosen: List<Int>, a: [Size], b: [Size]) {
  require Through<Int>.nodes(chosen).comes_before(edges, a, b)
  claim every later in b {
    if chosen.has(edges[later].from) {
      any at in a {
        chosen.has(edges[at].from) and edges[at].from <= edges[later].from
      }
    }
  }
}

pub proof fn chosen_edges_ascend(
  edges: [Edge<Int, Int>],
  chosen: List<Size>,
  a: [Size],
  b: [Size],
) {
  require Through<Int>.edges(chosen).comes_before(edges, a, b)
  claim every later in b {
    if chosen.has(later) {
      any at in a { chosen.has(at) and at <= later }
    }
  }
}

pub proof fn narrowed_order_is_one_way(
  edges: [Edge<Int, Int>],
  through: Through<Int>,
  a: [Size],
  b: [Size],
) {
  require through.comes_before(edges, a, b)
  claim not through.comes_before(edges, b, a)
}

// Which cycles share a group is defined by their readings too. These say it in a user's terms.

pub proof fn groups_are_by_least_node(edges: [Edge<Int, Int>], a: [Size], b: [Size]) {
  require is_cycle(edges, a), is_cycle(edges, b)
  claim Through<Int>.anything.share_group(edges, a, b) == (edges[a[0]].from == edges[b[0]].from)
}

pub proof fn groups_are_by_least_chosen_node(
  edges: [Edge<Int, Int>],
  chosen: List<Int>,
  a: [Size],
  b: [Size],
  in_a: Size,
  in_b: Size,
) {
  require is_cycle(edges, a), a.has(in_a), chosen.has(edges[in_a].from)
  require is_cycle(edges, b), b.has(in_b), chosen.has(edges[in_b].from)
  require every at in a {
    if chosen.has(edges[at].from) { edges[in_a].from <= edges[at].from }
  }

  require every at in b {
    if chosen.has(edges[at].from) { edges[in_b].from <= edges[at].from }
  }

  claim Through<Int>.nodes(chosen).share_group(edges, a, b)
    == (edges[in_a].from == edges[in_b].from)
}

pub proof fn groups_are_by_lowest_chosen_position(
  edges: [Edge<Int, Int>],
  chosen: List<Size>,
  a: [Size],
  b: [Size],
  in_a: Size,
  in_b: Size,
) {
  require is_cycle(edges, a), a.has(in_a), chosen.has(in_a)
  require is_cycle(edges, b), b.has(in_b), chosen.has(in_b)
  require every at in a {
    if chosen.has(at) { in_a <= at }
  }

  require every at in b {
    if chosen.has(at) { in_b <= at }
  }

  claim Through<Int>.edges(chosen).share_group(edges, a, b) == (in_a == in_b)
}
