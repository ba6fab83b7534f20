// When a limited walk should measure its way back to the start, and from how far along its path.
// This only affects speed, since the walk gives the same cycles whatever it's told.
//
// A measurement may take a pass over the graph, where trying an edge may take one step. So the walk
// measures only once it has done about as much fruitless work as that would cost. Work is counted
// by the weights of the nodes that it enters, each of which is 1 plus its number of edges.
//
// Nor may a measurement cost much more than that. One that would is cut short, and tried again at
// twice the price. So where the way forward soon ends, a hub behind the start costs nothing. And
// where a hub is ahead, a share of its weight pays for measuring far enough to rule it out, if that
// can be done.
//
// A measurement avoids the path's first few edges, and that number is its depth. A deeper one rules
// out more, but is lost sooner, when the walk steps back past it. So each goes deeper than the last
// if that still holds, and shallower if it was lost, in strides that double until it turns back,
// and then halve. That finds the edge where a long path went wrong in a few tries.

// So cheap a measurement is always worth making, at each new start.
const least_price = 16
pub const glance_steps = 2 * least_price

type Measurement = lost | holds | cut_short

type Direction = deeper | shallower

// How the depth of one measurement differs from that of the one before.
data Stride { direction: Direction, length: Size, is_closing_in: Bool }

// The stride that follows this one. They double until they turn back, and then close in.
fn Stride.next(self, direction: Direction) -> Stride {
  if @is_closing_in or direction != @direction { return Stride.closing_in(direction, @length / 2) }
  length = Size.of(max(2 * @length, 1)) else panic("a stride is no longer than a path")
  Stride { direction, length, is_closing_in: false }
}

// Closing in is over once a stride is down to one edge.
fn Stride.closing_in(direction: Direction, length: Size) -> Stride {
  Stride { direction, length: max(length, 1), is_closing_in: length > 1 }
}

pub type Schedule {
  // The work that hasn't led to a cycle, less what has been paid for measurements.
  balance: i128 = least_price,
  // The part of that which is still on the path, and so may yet lead to one.
  at_stake: Size = 0,
  // What the next measurement is expected to cost.
  price: Size = least_price,
  last: Measurement = :lost,
  may_glance: Bool = false,
  // The last one's depth, and how many of the edges that it avoided are still on the path.
  depth: Size = 0,
  depth_left: Size = 0,
  // How it got to that depth from the one before.
  stride: Stride = Stride { direction: :shallower, length: 0, is_closing_in: false },
}

pub fn Schedule.new() -> Schedule { Schedule {} }

// Whether to measure before entering a node of this weight. Most of that is kept for later, since
// measuring may be far cheaper with the node on the path.
pub fn Schedule.is_due(self, weight: Size, path_size: Size) -> Bool {
  @balance >= @price - weight / 8 and not (@last is :holds and @depth == path_size)
}

// Whether the one that's due should be just a glance, from the tip. The path may have left the
// start with few ways in, and after one that was cut short, there's little to lose by looking.
pub fn Schedule.wants_glance(self, path_size: Size) -> Bool { @may_glance and path_size > @depth }

// Picks the depth of the next measurement. The path's fruitful edges have been part of a cycle.
pub fn Schedule.next_depth(edit self, path_size: Size, fruitful_edges: Size) -> Size {
  proved require fruitful_edges <= path_size
  claim result <= path_size

  match @last {
    :cut_short => return min(@depth, path_size)
    :holds => @go_deeper(path_size, fruitful_edges)
    :lost => @take_stride(@stride.next(:shallower), min(@depth_left, path_size))
  }

  @depth_left = @depth
  @depth
}

fn Schedule.go_deeper(edit self, path_size: Size, fruitful_edges: Size) {
  stride = @stride.next(:deeper)
  if @depth + stride.length < fruitful_edges {
    // The path can only have gone wrong after those, so the strides start again from there.
    @depth = fruitful_edges
    @stride = Stride { direction: :deeper, length: 1, is_closing_in: false }
  } else if @depth == 0 {
    // It may have gone wrong anywhere, so they close in from its middle.
    @take_stride(Stride.closing_in(:deeper, (path_size + 1) / 2), path_size)
  } else {
    @take_stride(stride, path_size)
  }
}

// A stride stops short at the start or at max_depth, and the next goes by how far it really got.
fn Schedule.take_stride(edit self, stride: Stride, max_depth: Size) {
  wanted = match stride.direction {
    :deeper => @depth + stride.length
    :shallower => @depth - stride.length
  }

  depth = wanted.clamp(0, max_depth)
  @stride = Stride { ..stride, length: (depth - @depth).abs() }
  @depth = depth
}

// The most that the next measurement may cost.
pub fn Schedule.max_steps(self) -> Size {
  Size.of(2 * @price) else panic("no measurement costs more than a few passes")
}

pub fn Schedule.note_measurement(edit self, steps: Size) {
  @balance -= @price
  @price = max(steps, least_price)
  @last = :holds
  @may_glance = false
}

pub fn Schedule.note_cut_short(edit self) {
  @balance -= @price
  @price = @max_steps()
  @last = :cut_short
  @may_glance = true
}

pub fn Schedule.note_glance(edit self) {
  @balance -= least_price
  @may_glance = false
}

pub fn Schedule.note_advance(edit self, weight: Size) {
  @balance += weight
  @at_stake = Size.of(@at_stake + weight) else panic("a path weighs no more than its graph")
}

pub fn Schedule.note_retreat(edit self, weight: Size, path_size: Size) {
  // If nothing is at stake, the whole path has been part of a cycle.
  if @at_stake > 0 {
    @at_stake = Size.of(@at_stake - weight) else panic("the tip's weight was at stake")
  }

  if path_size < @depth_left {
    @depth_left = path_size
    @last = :lost
  }
}

pub fn Schedule.note_cycle(edit self) {
  @balance -= @at_stake
  @at_stake = 0
}
