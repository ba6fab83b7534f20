// Lists the simple cycles of a directed graph, one at a time, by Johnson's algorithm.
//
//     for cycle in cycles.find(edges) { Console.print("{cycle.nodes()}") }
//
// A simple cycle visits no node twice. A self-loop is one, and cycles that take different parallel
// edges are different. There may be exponentially many, but the work between one and the next is
// linear in the graph's size, and so is the memory that a search holds.
//
// This file has the calls. The terms that their claims use are defined in terms.stet.

pub module

part numbering, terms, proofs/cycles, proofs/moving_on, proofs/readings

import ./search/digraph { Arc, Digraph, Packed }
import ./search/groups { Groups, Tally }
import ./search/paths { is_earlier }

// The search never looks at a label. If you have no use for one, write `label: ()`.
pub data Edge<Node, Label> { from: Node, to: Node, label: Label }

// Each edge ends where the next begins, and the last ends where the first begins, which is at the
// cycle's least node.
pub data Cycle<Node, Label> {
  edges: List<Edge<Node, Label>>,
  // Where each of those was in the list that you gave. This tells equal edges apart.
  positions: List<Size>,
}

// The nodes in the order that the cycle visits them. The first isn't repeated at the end.
pub fn Cycle.nodes<Node: Copy, Label>(self) -> List<Node> {
  claim result.size == @edges.size and every i, node in result { identical(node, @edges[i].from) }

  @edges.map(edge => edge.from)
}

pub fn Cycle.labels<Node, Label: Copy>(self) -> List<Label> {
  claim result.size == @edges.size
    and every i, label in result { identical(label, @edges[i].label) }

  @edges.map(edge => edge.label)
}

// What a narrowed search's cycles have to pass through: at least one of these nodes, or of the
// edges at these positions in your list. Repeats and the order of the choices don't matter.
pub type Through<Node> = anything | nodes(List<Node>) | edges(List<Size>)

// A chosen position is outside the list of edges.
pub data NoSuchEdge { position: Size }

// How many cycles move_on passed over: `:exactly(count)`, or `:at_least(count)` if it stopped
// counting. It prints as "3" or "at least 3".
pub type PassedOver = groups.PassedOver

// A paused search. It has its own copy of the edges that the filter kept, so you can keep it for as
// long as you like, and a copy of it carries on from the same place by itself.
pub type Search<Node: Ordered + Copy, Label: Copy> {
  edges: ProofOnly<List<Edge<Node, Label>>>,
  // For each edge of the numbered graph, the caller's edge and its position in the caller's list.
  kept: List<Edge<Node, Label>>,
  positions: List<Size>,
  groups: Groups,
  through: ProofOnly<Through<Node>>,
  // With a choice, a cycle is found from what was chosen, and has to be rotated to its least node.
  has_choice: Bool,
}

// Starts a search of the graph that has these edges. This sorts the nodes, and finds no cycle yet.
//
// The cycles come in order of their least nodes. Those that share one come in dictionary order of
// their edges' positions. A node has to be a Key, which rules out floats, since NaN has no order.
pub fn find<Node: Ordered + Key + Copy, Label: Copy>(
  take edges: List<Edge<Node, Label>>,
) -> Search<Node, Label> {
  claim terminates
  claim result.is_valid()
    and identical(result.graph_edges(), old edges)
    and not result.is_narrowed()
    and not result.is_mid_group()
  claim every cycle: List<Size> { result.has_left(cycle) == is_cycle(old edges, cycle) }

  find_among(edges, _ => true)
}

// Like find, but as if the nodes that keep rejects had been deleted, along with their edges. It
// asks about each node once, in ascending order, before it returns. If keep fails, so does this.
pub fn find_among<Node: Ordered + Key + Copy, Label: Copy, E>(
  take edges: List<Edge<Node, Label>>,
  keep: fn(Node) -> Bool fails E,
) -> Search<Node, Label> fails E {
  claim if succeeds {
    result.is_valid()
      and identical(result.graph_edges(), old edges)
      and not result.is_narrowed()
      and not result.is_mid_group()
  }

  claim if succeeds {
    result.kept_count() == (old edges).count(edge => keep(edge.from) and keep(edge.to))
  }

  claim if succeeds {
    every cycle: List<Size> {
      result.has_left(cycle)
        == (is_cycle(old edges, cycle) and every at in cycle { keep((old edges)[at].from) })
    }
  }

  nodes = kept_nodes(edges, keep)
  search_among(edges, nodes, Size.largest())
}

// Like find_among, but it gives only the cycles that have at most max_edges edges, and pass through
// something that's chosen. The filter wins over a choice. If a chosen position is outside the list,
// this fails before it asks the filter anything.
//
// With a choice, the cycles come in order of their least chosen node or lowest chosen position, and
// then in dictionary order of positions, read from there onward. A limit never changes the order.
//
// With no limit, each wait is linear. With one, it takes a number of linear passes in proportion to
// max_edges, plus one for each node or chosen edge that turns out to have no more cycles.
pub fn find_narrowed<Node: Ordered + Key + Copy, Label: Copy, E>(
  take edges: List<Edge<Node, Label>>,
  max_edges: Size = Size.largest(),
  through: Through<Node> = :anything,
  keep: fn(Node) -> Bool fails E = keep_all,
) -> Search<Node, Label> fails E | NoSuchEdge {
  claim terminates
  claim if through.is_outside(old edges) { fails NoSuchEdge }
  claim if succeeds {
    result.is_valid()
      and identical(result.graph_edges(), old edges)
      and identical(result.choice(), through)
      and not result.is_mid_group()
  }

  claim if succeeds and result.limit() is some(limit) {
    limit == max_edges and limit < 2 * (old edges).size
  }

  claim if succeeds {
    result.kept_count() == (old edges).count(edge => keep(edge.from) and keep(edge.to))
  }

  claim if succeeds {
    every cycle: List<Size> {
      result.has_left(cycle)
        == (is_cycle(old edges, cycle)
          and cycle.size <= max_edges
          and through.is_met_by(old edges, cycle)
          and every at in cycle { keep((old edges)[at].from) })
    }
  }

  if through is :edges(chosen) and chosen.first_where(at => at >= edges.size) is some(position) {
    fail NoSuchEdge { position }
  }

  nodes = kept_nodes(edges, keep)
  match through {
    :anything => search_among(edges, nodes, max_edges)
    :nodes(chosen) => search_through_nodes(edges, nodes, chosen, max_edges)
    :edges(chosen) => search_through_edges(edges, nodes, chosen, max_edges)
  }
}

// The filter that rejects nothing.
pub fn keep_all<Node>(_node: Node) -> Bool { true }

pub Search<Node: Ordered + Copy, Label: Copy> is Iterator {
  // Returns the next cycle. Once there are no more, it returns none every time.
  fn next(edit self) -> Cycle<Node, Label>? {
    claim terminates
    claim @has_same_task(old self)
    claim if (old self).is_valid() { @is_valid() }

    // It returns one of the cycles that were left, and leaves all the others.
    claim if (old self).is_valid() and result is some(found) {
      (old self).has_left(found.positions)
        and identical(found.edges, found.positions.map(at => @graph_edges()[at]))
    }

    claim if (old self).is_valid() {
      every cycle: List<Size> {
        @has_left(cycle) == ((old self).has_left(cycle) and result?.positions != cycle)
      }
    }

    claim if (old self).is_valid() and result is none {
      every cycle: List<Size> { not @has_left(cycle) }
    }

    // Of those that were left, it returns the first in the documented order.
    claim if (old self).is_valid() and result is some(found) {
      every cycle: List<Size> {
        if @has_left(cycle) {
          @choice().comes_before(@graph_edges(), found.positions, cycle)
        }
      }
    }

    // That cycle's group is then the one that move_on passes over.
    claim @is_mid_group() == (result is not none)
    claim if (old self).is_valid() and result is some(found) { @is_in_group_of(found.positions) }

    // With no limit, the search's work is linear in the number of edges.
    claim if (old self).is_valid() and @limit() is none {
      @steps_taken() - (old self).steps_taken()
        <= (if @choice() is :edges(_) { 120 } else { 72 }) * @graph_edges().size
    }

    // With one, it's linear for each edge of the limit, and for each group that it gets to the end
    // of.
    claim if (old self).is_valid() and @limit() is some(limit) {
      @steps_taken() - (old self).steps_taken()
        <= 15 * @graph_edges().size * (4 * limit + @groups_done() - (old self).groups_done())
    }

    // The cycle that's copied out is linear in size too.
    claim if (old self).is_valid() and result is some(found) {
      found.edges.size <= 2 * @graph_edges().size + 1
    }

    next = @groups.next()
    prove if (old self).is_valid() { @is_valid() }
    prove if (old self).is_valid() { @groups.searched_size() <= 5 * @edges.size }
    numbers = try next
    found = @cycle_of(numbers)
    proof if (old self).is_valid() {
      one_is_taken(old self, self, numbers, found.positions)
      groups_correspond(self, found.positions)
      digraph.loop_is_short(@groups.graph, numbers)
    }

    found
  }
}

// Returns the next few cycles. It returns fewer than limit only if there are no more.
pub fn Search.next_up_to(edit self, limit: Size) -> List<Cycle<Node, Label>> {
  claim terminates
  claim result.size <= limit
  claim if (old self).is_valid() { @follows(old self, result) }
  claim if (old self).is_valid() and result.size < limit {
    every cycle: List<Size> { not @has_left(cycle) }
  }

  claim if limit == 0 { identical(self, old self) }
  claim if (old self).is_valid() and result.last() is some(last) { @is_in_group_of(last.positions) }

  var found = List<Cycle<Node, Label>>()
  while found.size < limit and @next() is some(cycle) { found.push(cycle) }

  found
}

// The work that move_on may spend on counting is a few passes over the group's own part of the
// graph, and a little more, so that a small tangle's count isn't cut short for no gain. A run may
// spend that on each of very many groups.
const counting_work_per_edge = 16
const least_counting_work = 4000

// Passes over what's left of the group of the last cycle that was returned, and says how many
// cycles that was. The next result is then the first of a later group.
//
// A group may have exponentially many cycles, so this can't always count them all. The count is
// exact if it's at most exact_up_to, which may take a wait for each cycle, or if it takes only a
// few passes over the group's part of the graph. To have it exact however long that takes, pass
// `Size.largest()`.
pub fn Search.move_on(edit self, exact_up_to: Size = 10) -> PassedOver {
  claim terminates
  claim @has_same_task(old self) and not @is_mid_group()
  claim if (old self).is_valid() { @is_valid() }

  // It drops the rest of the group, and leaves all the others.
  claim if (old self).is_valid() {
    every cycle: List<Size> {
      @has_left(cycle) == ((old self).has_left(cycle) and not (old self).has_left_in_group(cycle))
    }
  }

  // The report is true of the cycles that it dropped, and is exact if they were few.
  claim if (old self).is_valid() {
    result.is_true_of(cycle => (old self).has_left_in_group(cycle))
  }

  claim if result is :at_least(count) { count > exact_up_to }

  // Its work is that of a few passes, and of a wait for each cycle that it has to count.
  claim if (old self).is_valid() {
    @steps_taken() - (old self).steps_taken()
      <= 4000 + 16 * @graph_edges().size + (exact_up_to + 2) * @wait_in_group()
  }

  passed = @groups.move_on(exact_up_to, least_counting_work, counting_work_per_edge)
  prove if (old self).is_valid() { @groups.wait_in_group() <= @wait_in_group() }
  proof if (old self).is_valid() { report_carries_over(old self, passed) }

  passed
}
