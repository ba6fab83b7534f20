import system { FakeStdout }

test "it shows the first two circular imports, the one loop that gains, and the narrowed searches" {
  var stdout = FakeStdout.new()
  with Console = edit stdout { expect main() == 0 }
  expect stdout.out.utf8_lossy().lines() == [
    "circular import: errors:4 -> parser:2 -> lexer:1 -> errors",
    "circular import: errors:4 -> parser:3 -> errors",
    "and there are more",
    "a new import closes: lexer:2 -> main:1 -> parser:2 -> lexer",
    "  and 1 more",
    "a new import closes: errors:5 -> main:2 -> errors",
    "gain 1.65%: EUR to GBP with Bo, GBP to USD with Cy, USD to EUR with Ada",
    "short loop, -0.64%: EUR to USD with Ada, USD to EUR with Ada",
  ]
}

test "a new import whose cycles all pass through an earlier one gets no line" {
  var stdout = FakeStdout.new()
  with Console = edit stdout {
    report_what_new_imports_close([
      Edge { from: "main", to: "tools", label: 2 },
      Edge { from: "tools", to: "main", label: 1 },
    ])
  }

  expect stdout.out.utf8_lossy().lines() == ["a new import closes: main:2 -> tools:1 -> main"]
}
