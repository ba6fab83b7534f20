// Makes a measurement that costs 100 steps, and returns its depth.
fn Schedule.measure(edit self, path_size: Size, fruitful_edges: Size = 0) -> Size {
  depth = @next_depth(path_size, fruitful_edges)
  @note_measurement(100)
  depth
}

test "after the first, a measurement is due once fruitless work has paid for it" {
  var schedule = Schedule.new()
  expect schedule.is_due(1, 0) and schedule.measure(0) == 0
  schedule.note_advance(60)
  expect not schedule.is_due(8 * 39, 1) and schedule.is_due(8 * 40, 1)

  var fruitful = copy schedule
  fruitful.note_cycle()
  expect not fruitful.is_due(8 * 99, 1)

  schedule.note_retreat(60, 0)
  schedule.note_advance(1)
  schedule.note_cycle()
  expect schedule.is_due(8 * 40, 1)
}

test "none is due where the last one avoided the whole path" {
  var schedule = Schedule.new()
  expect schedule.measure(0) == 0 and not schedule.is_due(8000, 0)
}

test "they close in on the edge where a long path went wrong" {
  var schedule = Schedule.new()
  depths = List.filled_by(8, _ => {
    depth = schedule.measure(128)
    if depth > 42 { schedule.note_retreat(1, depth - 1) }
    depth
  })

  expect depths == [0, 64, 32, 48, 40, 44, 42, 43]
}

test "they go on in doubling strides from the edges that were part of a cycle" {
  var schedule = Schedule.new()
  expect List.filled_by(5, _ => schedule.measure(1000, 900)) == [0, 900, 902, 906, 914]
}

test "after one is lost, the next avoids no edge that the walk has taken since" {
  var schedule = Schedule.new()
  expect List.filled_by(3, _ => schedule.measure(20)) == [0, 10, 15]
  schedule.note_retreat(1, 4)
  expect schedule.measure(20) == 4
}

test "one that's cut short is tried again at the same depth, for twice the price" {
  var schedule = Schedule.new()
  expect schedule.measure(20) == 0
    and schedule.next_depth(20, 0) == 10
    and schedule.max_steps() == 200
  schedule.note_cut_short()
  expect schedule.next_depth(20, 0) == 10 and schedule.max_steps() == 400
}

test "and earns one glance from further along the path" {
  var schedule = Schedule.new()
  expect schedule.next_depth(0, 0) == 0 and not schedule.wants_glance(5)
  schedule.note_cut_short()
  expect not schedule.wants_glance(0) and schedule.wants_glance(5)
  schedule.note_glance()
  expect not schedule.wants_glance(5)
}
