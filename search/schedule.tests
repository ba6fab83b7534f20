// Makes a measurement that costs 100 steps, and returns its depth.
fn Schedule.measure(edit self, path_size: Size) -> Size {
  depth = @next_depth(path_size)
  @note_measurement(100)
  depth
}

test "after the first, a measurement is due once fruitless work has paid for it" {
  var schedule = Schedule.new()
  expect schedule.is_due(1, 0) and schedule.measure(0) == 0
  schedule.note_advance(60)
  expect not schedule.is_due(39, 1) and schedule.is_due(40, 1)

  var fruitful = copy schedule
  fruitful.note_cycle()
  expect not fruitful.is_due(99, 1)

  schedule.note_retreat(60, 0)
  schedule.note_advance(1)
  schedule.note_cycle()
  expect schedule.is_due(40, 1)
}

test "none is due where the last one avoided the whole path" {
  var schedule = Schedule.new()
  expect schedule.measure(0) == 0 and not schedule.is_due(1000, 0)
}

test "they go deeper while they hold, and shallower while they're lost" {
  var schedule = Schedule.new()
  expect List.filled_by(6, _ => schedule.measure(20)) == [0, 1, 3, 7, 15, 20]
  for (retreat_to, depth) in [(19, 19), (18, 17), (16, 14)] {
    schedule.note_retreat(1, retreat_to)
    expect schedule.measure(20) == depth
  }

  expect schedule.measure(20) == 15
}
