// The terms that the package's claims are written in. A cycle is a list of positions here.

part of cycles

// Whether the edges at these positions make a simple cycle that begins at its least node.
pub spec fn is_cycle<Node: Ordered, Label>(edges: [Edge<Node, Label>], cycle: [Size]) -> Bool {
  cycle.size > 0
    and (every at in cycle { at < edges.size })
    and (every i in 1..cycle.size { edges[cycle[i - 1]].to == edges[cycle[i]].from })
    and edges[cycle[cycle.size - 1]].to == edges[cycle[0]].from
    and (every i in 1..cycle.size { edges[cycle[0]].from < edges[cycle[i]].from })
    and every j in 0..cycle.size {
      every i in 0..j { edges[cycle[i]].from != edges[cycle[j]].from }
    }
}

// The order of the results: by least node, and then in dictionary order of positions.
pub spec fn comes_before<Node: Ordered, Label>(
  edges: [Edge<Node, Label>],
  a: [Size],
  b: [Size],
) -> Bool {
  is_cycle(edges, a)
    and is_cycle(edges, b)
    and (edges[a[0]].from < edges[b[0]].from
      or (edges[a[0]].from == edges[b[0]].from and is_earlier(a, b)))
}

// Whether a chosen position is outside the list.
pub spec fn Through.is_outside<Node, Label>(self, edges: [Edge<Node, Label>]) -> Bool {
  self is :edges(chosen) and any at in chosen { at >= edges.size }
}

// Whether the edge at this position is chosen, or leaves a chosen node. With no choice, they all
// are.
pub spec fn Through.has<Node: Ordered, Label>(self, edges: [Edge<Node, Label>], at: Size) -> Bool {
  at < edges.size and match self {
    :anything => true
    :nodes(chosen) => chosen.has(edges[at].from)
    :edges(chosen) => chosen.has(at)
  }
}

pub spec fn Through.is_met_by<Node: Ordered, Label>(
  self,
  edges: [Edge<Node, Label>],
  cycle: [Size],
) -> Bool {
  claim if self is :anything and cycle.size > 0 and cycle[0] < edges.size { result }

  any at in cycle { @has(edges, at) }
}

// Whether the edge at a begins a group, and the one at b begins a later group or none.
pub spec fn Through.leads<Node: Ordered, Label>(
  self,
  edges: [Edge<Node, Label>],
  a: Size,
  b: Size,
) -> Bool {
  @has(edges, a)
    and b < edges.size
    and (not @has(edges, b)
      or if self is :edges(_) { a < b } else { edges[a].from < edges[b].from })
}

// Where a cycle has the edge that begins its group: one that none of its others leads.
pub spec fn Through.lead_in<Node: Ordered, Label>(
  self,
  edges: [Edge<Node, Label>],
  cycle: [Size],
) -> Int {
  decreases cycle.size
  claim 0 <= result < max(cycle.size, 1)
  claim if every at in cycle { at < edges.size } {
    every at in cycle { not @leads(edges, at, cycle[result]) }
  }

  if cycle.size <= 1 { return 0 }
  last = cycle.size - 1
  best = @lead_in(edges, cycle[..last])
  if @leads(edges, cycle[last], cycle[best]) { last } else { best }
}

// A cycle's positions, read from its least chosen node or lowest chosen position onward.
pub spec fn Through.reading<Node: Ordered, Label>(
  self,
  edges: [Edge<Node, Label>],
  cycle: [Size],
) -> [Size] {
  rotated(cycle, @lead_in(edges, cycle))
}

// The order of a narrowed search's results: by group, and then in dictionary order of their
// readings.
pub spec fn Through.comes_before<Node: Ordered, Label>(
  self,
  edges: [Edge<Node, Label>],
  a: [Size],
  b: [Size],
) -> Bool {
  claim if self is :anything { result == comes_before(edges, a, b) }

  (first, second) = (@reading(edges, a), @reading(edges, b))
  proof if self is :anything and is_cycle(edges, a) and is_cycle(edges, b) {
    prove @lead_in(edges, a) == 0 and @lead_in(edges, b) == 0
  }

  is_cycle(edges, a)
    and is_cycle(edges, b)
    and (@leads(edges, first[0], second[0])
      or (not @leads(edges, second[0], first[0]) and is_earlier(first, second)))
}

// Whether two cycles have the same least chosen node or lowest chosen position.
pub spec fn Through.share_group<Node: Ordered, Label>(
  self,
  edges: [Edge<Node, Label>],
  a: [Size],
  b: [Size],
) -> Bool {
  (first, second) = (@reading(edges, a), @reading(edges, b))
  a.size > 0
    and b.size > 0
    and not @leads(edges, first[0], second[0])
    and not @leads(edges, second[0], first[0])
}

// This is true of every search that the package starts. It isn't a claim on the type, since
// each user's release would then have to prove it again for their own type of node.
//
// A list that only proofs keep could be of any length, so this says that the edges fit in a real
// one. Their cycles then do too, and `every cycle: List<Size>` leaves none out.
pub spec fn Search.is_valid(self) -> Bool {
  is_numbering(@edges, @positions, @groups.graph)
    and is_ranking(@edges, @positions, @through, @groups)
    and @groups.is_valid()
    and @groups.is_by_edge() == (@through is :edges(_))
    and @has_choice == (@through is not :anything)
    and @groups.graph.edges.size <= @edges.size <= Size.max_items()
    and @groups.graph.node_count <= 2 * @groups.graph.edges.size
    and @kept.size == @positions.size
    and every number, at in @positions { identical(@kept[number], @edges[at]) }
}

// The passes that the search's loops have made, as they count them.
pub spec fn Search.steps_taken(self) -> Int { @groups.steps_taken() }

// How many items the search's lists hold. This and the counts that it adds up each name every
// field, so that a new one can't be added without being counted.
pub spec fn Search.item_count(self) -> Int {
  claim if @is_valid() {
    result <= (if @choice() is :edges(_) { 35 } else { 22 }) * @kept_count() + 2
  }

  Search { edges: _, kept, positions, groups: walk, through: _, has_choice: _ } = self
  kept.size + positions.size + walk.item_count()
}

// How many edges the filter kept.
pub spec fn Search.kept_count(self) -> Int { @kept.size }

// The edges that the search was started with.
pub spec fn Search.graph_edges(self) -> [Edge<Node, Label>] { @edges }

// What it was told that its cycles have to pass through.
pub spec fn Search.choice(self) -> Through<Node> { @through }

// Its limit, unless that's no less than the number of nodes, and so leaves no cycle out.
pub spec fn Search.limit(self) -> Int? { @groups.limit() }

pub spec fn Search.is_narrowed(self) -> Bool { @choice() is not :anything or @limit() is not none }

// How many groups it has got to the end of. With no choice, each node has one.
pub spec fn Search.groups_done(self) -> Int { @groups.done() }

pub spec fn Search.has_same_task(self, other: Search<Node, Label>) -> Bool {
  identical(@graph_edges(), other.graph_edges())
    and identical(@choice(), other.choice())
    and @limit() == other.limit()
    and @kept_count() == other.kept_count()
}

// Whether this is one of the cycles that the search has yet to return.
pub spec fn Search.has_left(self, cycle: [Size]) -> Bool {
  @is_candidate(cycle) and @groups.has_left(@numbers_for(cycle))
}

// Whether it has returned a cycle, and hasn't moved on or ended since.
pub spec fn Search.is_mid_group(self) -> Bool { @groups.is_mid_group }

// Whether this is one of the cycles that move_on would pass over.
pub spec fn Search.has_left_in_group(self, cycle: [Size]) -> Bool {
  @is_candidate(cycle) and @groups.has_left_in_group(@numbers_for(cycle))
}

// Whether those are just the ones that are left of this cycle's group.
pub spec fn Search.is_in_group_of(self, last: [Size]) -> Bool {
  every cycle: List<Size> {
    @has_left_in_group(cycle) == (@has_left(cycle) and @through.share_group(@edges, last, cycle))
  }
}

// The most steps that next takes if it gets to the end of at most one group.
pub spec fn Search.wait_in_group(self) -> Int {
  if @limit() is some(limit) { return 15 * @edges.size * (4 * limit + 1) }
  (if @through is :edges(_) { 120 } else { 72 }) * @edges.size
}

// Whether this is what's left of an earlier search, once its first few cycles have been taken.
pub spec fn Search.follows(
  self,
  earlier: Search<Node, Label>,
  taken: [Cycle<Node, Label>],
) -> Bool {
  @is_valid()
    and @has_same_task(earlier)
    and (every cycle: List<Size> {
      earlier.has_left(cycle) == (@has_left(cycle) or any each in taken { each.positions == cycle })
    })
    and (every each in taken {
      is_cycle(@edges, each.positions)
        and identical(each.edges, each.positions.map(at => @edges[at]))
    })
    and (every j in 0..taken.size {
      every i in 0..j {
        @through.comes_before(@edges, taken[i].positions, taken[j].positions)
      }
    })
    and every cycle: List<Size> {
      if @has_left(cycle) {
        every each in taken { @through.comes_before(@edges, each.positions, cycle) }
      }
    }
}
