test "a dead end is open to a shorter path only once the limit has been met" {
  var dead_ends = DeadEnds.new(2)
  dead_ends.add(1, 5)
  expect dead_ends.has(1, 4) and not dead_ends.has(0, 5)
  dead_ends.meet_limit()
  expect dead_ends.has(1, 5) and not dead_ends.has(1, 4)
  dead_ends.clear()
  expect not dead_ends.has(1, 5) and not dead_ends.has_met_limit
}
