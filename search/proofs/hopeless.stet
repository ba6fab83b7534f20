// Why the nodes that the limited walk passes over have no way back that's short enough. A dead end
// stays one when the walk steps back from a node that led to no cycle, since a way back through
// that node would have been one for it too.

part of limited

// Avoiding less, or having more room, loses no way back.
proof fn way_back_remains(region: Region, fewer: [Size], node: Int, room: Int, more: Int) {
  require fewer.is_prefix_of(region.avoided), room <= more
  decreases room
  claim if region.leads_back_within(node, room) {
    region.avoiding(fewer).leads_back_within(node, more)
  }

  if node != region.start and room > 0 {
    prove every arc in region.graph.edges {
      if region.leads_back_within(arc.to, room - 1) {
        region.avoiding(fewer).leads_back_within(arc.to, more - 1)
      }
    } by {
      way_back_remains(region, fewer, arc.to, room - 1, more - 1)
    }
  }
}

// If none of the last node's edges leads back, then opening that node gives no new way back.
proof fn no_way_back_opens(
  region: Region,
  fewer: [Size],
  last: Size,
  most: Int,
  node: Int,
  room: Int,
) {
  require region.avoided == fewer + [last], room <= most
  require every arc in region.graph.edges {
    if arc.from == region.graph.target(last) { not region.leads_back_within(arc.to, most - 1) }
  }

  decreases room
  claim if region.avoiding(fewer).leads_back_within(node, room) {
    region.leads_back_within(node, room)
  }

  if node != region.start and room > 0 {
    prove every arc in region.graph.edges {
      if region.avoiding(fewer).leads_back_within(arc.to, room - 1) {
        region.leads_back_within(arc.to, room - 1) and region.leads_back_within(arc.to, most - 1)
      }
    } by {
      no_way_back_opens(region, fewer, last, most, arc.to, room - 1)
      way_back_remains(region, region.avoided, arc.to, room - 1, most - 1)
    }
  }
}

// The rest of a cycle is itself a way back from each of its nodes.
proof fn cycle_leads_back(region: Region, cycle: [Size], at: Int, room: Int) {
  require region.graph.is_cycle(cycle), region.components.keeps_whole(region.graph, cycle)
  require region.graph.source(cycle[0]) == region.start
  require region.avoided.is_prefix_of(cycle), region.avoided.size <= at < cycle.size
  require room >= cycle.size - at - 1
  decreases cycle.size - at
  claim region.leads_back_within(region.graph.target(cycle[at]), room)

  if at + 1 < cycle.size { cycle_leads_back(region, cycle, at + 1, room - 1) }
}

// A measurement finds every way back that's within its range.
proof fn way_back_is_measured(region: Region, distances: Distances, node: Int, room: Int) {
  require region.components.fits(region.graph), distances.are_exact(region.components, region.start)
  require every other in 0..region.graph.node_count {
    if region.has(other) {
      is_open(region.components, region.start, distances.avoided, other)
    }
  }

  require room <= distances.range
  decreases room
  claim if region.leads_back_within(node, room) { distances.is_within(node, room) }

  if node != region.start and room > 0 and region.has(node) {
    prove every arc in region.graph.edges {
      if arc.from == node and region.leads_back_within(arc.to, room - 1) {
        distances.is_within(node, room)
      }
    } by {
      way_back_is_measured(region, distances, arc.to, room - 1)
    }
  }
}

// What decides whether a node is hopeless. Its region avoids the whole path.
spec data Outlook { region: Region, max_edges: Int, has_met_limit: Bool }

// The region that avoids only the path's first few edges.
spec fn Outlook.region_at(self, size: Int) -> Region {
  if 0 <= size < @region.avoided.size { @region.avoiding(@region.avoided[..size]) } else { @region }
}

// Going to this node from a path of this size leads to no cycle. Unless the walk has met the limit,
// that's not for want of room.
spec fn Outlook.is_hopeless(self, node: Int, size: Int) -> Bool {
  not @region_at(size).leads_back_within(node, @max_edges - size - 1)
    and (@has_met_limit or not @region.leads_back_within(node, @max_edges - 1))
}

spec fn Outlook.keeps_hopeless(self, before: Outlook) -> Bool {
  every node: Size {
    every size: Size {
      if before.is_hopeless(node, size) { @is_hopeless(node, size) }
    }
  }
}

proof fn advancing_keeps_hopeless(before: Outlook, after: Outlook, edge: Size) {
  require identical(after, Outlook {
    ..before,
    region: before.region.avoiding(before.region.avoided + [edge]),
  })

  claim after.keeps_hopeless(before)

  path = before.region.avoided
  prove every node: Size {
    every size: Size {
      if before.is_hopeless(node, size) { after.is_hopeless(node, size) }
    }
  } by {
    room = before.max_edges - size - 1
    way_back_remains(after.region, path, node, room, room)
    way_back_remains(after.region, path, node, before.max_edges - 1, before.max_edges - 1)
  }
}

proof fn retreating_keeps_hopeless(before: Outlook, after: Outlook, edge: Size) {
  require identical(before, Outlook {
    ..after,
    region: after.region.avoiding(after.region.avoided + [edge]),
  })

  require before.region.graph.target(edge) > before.region.start
  require every arc in before.region.graph.edges {
    if arc.from == before.region.graph.target(edge) {
      before.is_hopeless(arc.to, before.region.avoided.size)
    }
  }

  claim after.keeps_hopeless(before)
  claim after.is_hopeless(before.region.graph.target(edge), after.region.avoided.size)

  (path, limit) = (after.region.avoided, after.max_edges)
  (tip, most) = (before.region.graph.target(edge), limit - path.size - 1)
  prove every node: Size {
    every size: Size {
      if before.is_hopeless(node, size) { after.is_hopeless(node, size) }
    }
  } by {
    if size > path.size {
      no_way_back_opens(before.region, path, edge, most, node, limit - size - 1)
    }

    if not before.has_met_limit {
      no_way_back_opens(before.region, path, edge, limit, node, limit - 1)
    }
  }

  no_way_back_opens(before.region, path, edge, most, tip, most)
  if not before.has_met_limit {
    no_way_back_opens(before.region, path, edge, limit, tip, limit - 1)
  }
}

// A dead end is hopeless from any path that's no shorter, or from any at all if room wasn't
// wanting.
proof fn stays_hopeless(outlook: Outlook, node: Int, size: Size) {
  require outlook.is_hopeless(node, size)
  require size <= outlook.region.avoided.size or not outlook.has_met_limit
  claim outlook.is_hopeless(node, outlook.region.avoided.size)

  (path, limit) = (outlook.region.avoided, outlook.max_edges)
  if size <= path.size {
    way_back_remains(
      outlook.region,
      outlook.region_at(size).avoided,
      node,
      limit - path.size - 1,
      limit - size - 1,
    )
  } else {
    way_back_remains(outlook.region, path, node, limit - path.size - 1, limit - 1)
  }
}
