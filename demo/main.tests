import system { FakeStdout }

test "it shows the first two circular imports, and the one loop that gains" {
  var stdout = FakeStdout.new()
  with Console = edit stdout { main() }
  expect stdout.out.utf8_lossy().lines() == [
    "circular import: errors:4 -> parser:2 -> lexer:1 -> errors",
    "circular import: errors:4 -> parser:3 -> errors",
    "and there are more",
    "gain 1.65%: EUR to GBP with Bo, GBP to USD with Cy, USD to EUR with Ada",
  ]
}
