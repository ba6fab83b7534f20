// The laws that take several calls to state. This file has no `pub module` line, so the package's
// users can't import it.

// This covers the whole package. In cycles.stet, it could give users' releases proofs to redo.
must only panic explicitly

import ./cycles { Edge, comes_before, is_cycle }

// Run to the end, a search gives each cycle that avoids the rejected nodes once, and nothing else.
pub fn run_to_end<Node: Ordered + Key + Copy>(
  edges: [Edge<Node, Int>],
  rejected: Set<Node>,
) -> List<List<Size>> {
  claim every cycle: List<Size> { result.has(cycle) == is_wanted(edges, rejected, cycle) }
  claim every j in 0..result.size {
    every i in 0..j { result[i] != result[j] }
  }

  // They come by least node, and then in dictionary order of positions.
  claim every j in 0..result.size {
    every i in 0..j { comes_before(edges, result[i], result[j]) }
  }

  var search = cycles.find_among(edges, node => not rejected.has(node))
  var listed = List<List<Size>>()
  while search.next() is some(found) {
    invariant every cycle: List<Size> {
      is_wanted(edges, rejected, cycle) == (listed.has(cycle) or search.has_left(cycle))
    }

    invariant every cycle in listed { not search.has_left(cycle) }
    invariant every cycle: List<Size> {
      if search.has_left(cycle) {
        every earlier in listed { comes_before(edges, earlier, cycle) }
      }
    }

    listed.push(found.positions)
  }

  listed
}

spec fn is_wanted<Node: Ordered + Key>(
  edges: [Edge<Node, Int>],
  rejected: Set<Node>,
  cycle: [Size],
) -> Bool {
  is_cycle(edges, cycle) and every at in cycle { not rejected.has(edges[at].from) }
}

// A generic function is proved for the types that something calls it with.
pub fn with_numbers(edges: [Edge<Int, Int>], rejected: Set<Int>) -> List<List<Size>> {
  run_to_end(edges, rejected)
}

pub fn with_names(edges: [Edge<Text, Int>], rejected: Set<Text>) -> List<List<Size>> {
  run_to_end(edges, rejected)
}

// The laws above would hold even if is_cycle left out cycles that a user cares about. These two say
// that it doesn't: a self-loop counts, and so does any loop that repeats no node, however it's
// written down, once it's rotated to its least node.

pub proof fn a_self_loop_counts(edges: [Edge<Int, Int>], at: Size) {
  require at < edges.size, edges[at].from == edges[at].to
  claim is_cycle(edges, [at])
}

pub proof fn every_loop_counts(edges: [Edge<Int, Int>], walk: [Size], least: Size) {
  require least < walk.size, every at in walk { at < edges.size }
  require every i in 1..walk.size { edges[walk[i - 1]].to == edges[walk[i]].from }
  require edges[walk[walk.size - 1]].to == edges[walk[0]].from
  require every j in 0..walk.size {
    every i in 0..j { edges[walk[i]].from != edges[walk[j]].from }
  }

  require every at in walk { edges[walk[least]].from <= edges[at].from }
  claim is_cycle(edges, walk[least..] + walk[..least])
}
