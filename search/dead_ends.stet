// The nodes that a limited walk has stepped back from without finding a cycle. They stay dead ends
// until it steps back along an edge that was part of one.
//
// If the limit stopped the walk, such a node may yet be near enough along a shorter path. But until
// the limit has stopped it somewhere, they have no way back at all, as in Johnson's search. So a
// limit that the walk never meets doesn't make it enter any dead end twice.

pub type DeadEnds {
  // Only this round's failures count, so a new round forgets them all at once.
  round: Size = 1,
  failures: List<Failure>,
  pub readonly has_met_limit: Bool = false,
}
  claim every failure in @failures { failure.round <= @round }

// The walk found no cycle by going to a node from a path of this size.
data Failure { round: Size, path_size: Size }

pub fn DeadEnds.new(node_count: Size) -> DeadEnds {
  claim result.item_count() == node_count and result.is_empty()

  DeadEnds { failures: List.filled(node_count, Failure { round: 0, path_size: 0 }) }
}

// Whether it's no use going to this node from a path of this size.
pub fn DeadEnds.has(self, node: Size, path_size: Size) -> Bool {
  proved require node < @failures.size
  claim result == (@failed_at(node) is some(size) and (size <= path_size or not @has_met_limit))

  failure = @failures[node]
  failure.round == @round and (failure.path_size <= path_size or not @has_met_limit)
}

pub fn DeadEnds.add(edit self, node: Size, path_size: Size) {
  proved require node < @failures.size
  claim @item_count() == (old self).item_count() and @has_met_limit == old @has_met_limit
  claim every other in 0..@item_count() {
    @failed_at(other) == if other == node { path_size } else { (old self).failed_at(other) }
  }

  @failures[node] = Failure { round: @round, path_size }
}

// Notes that the walk passed over a node only because it was too far from the start.
pub fn DeadEnds.meet_limit(edit self) { @has_met_limit = true }

pub fn DeadEnds.clear(edit self) {
  claim @item_count() == (old self).item_count() and @is_empty()

  @round += 1
  @has_met_limit = false
}

// The size of the path from which going to this node last failed.
pub spec fn DeadEnds.failed_at(self, node: Int) -> Size? {
  failure = try @failures.get(node)
  if failure.round == @round { failure.path_size } else { none }
}

pub spec fn DeadEnds.is_empty(self) -> Bool {
  every node in 0..@failures.size { @failed_at(node) is none }
}

// How many items its lists hold, which is one for each node.
pub spec fn DeadEnds.item_count(self) -> Int {
  DeadEnds { round: _, failures, has_met_limit: _ } = self
  failures.size
}
