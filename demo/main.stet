// A program that uses the package twice: as a build tool would, and as a currency trader would.
import cycles { Cycle, Edge }

// Each label is the line of the import statement.
type Imports = List<Edge<Text, Int>>

fn project_imports() -> Imports {
  [
    Edge { from: "main", to: "parser", label: 1 },
    Edge { from: "parser", to: "lexer", label: 2 },
    Edge { from: "parser", to: "errors", label: 3 },
    Edge { from: "lexer", to: "errors", label: 1 },
    Edge { from: "errors", to: "parser", label: 4 },
    Edge { from: "errors", to: "main", label: 5 },
    Edge { from: "errors", to: "vendor/log", label: 6 },
    Edge { from: "vendor/log", to: "errors", label: 1 },
  ]
}

fn is_ours(module: Str) -> Bool { not module.starts_with("vendor/") }

fn route(cycle: Cycle<Text, Int>) -> Text {
  places = cycle.edges.map(edge => "{edge.from}:{edge.label}")
  "{places.join(" -> ")} -> {cycle.edges[0].from}"
}

fn report_circular_imports() {
  var search = cycles.find_among(project_imports(), name => is_ours(name))
  for cycle in search.next_up_to(2) { Console.print("circular import: {route(cycle)}") }
  if search.next() is not none { Console.print("and there are more") }
}

// Choosing the new imports leaves out the cycles that were already there. A cycle through several
// counts toward the first of them, and this shows one of those that count toward each. So an import
// whose cycles all pass through an earlier one gets no line.
fn report_what_new_imports_close(added: Imports) {
  before = project_imports()
  positions: List<Size> = List.filled_by(added.size, i => before.size + i)
  var search =
    cycles.find_narrowed(before + added, through: :edges(positions), keep: name => is_ours(name))
  while search.next() is some(cycle) {
    Console.print("a new import closes: {route(cycle)}")
    others = search.move_on()
    if others != :exactly(0) { Console.print("  and {others} more") }
  }
}

data Offer { dealer: Text, rate: F64 }

// Two dealers sell pounds for euros, so there are two loops through the same currencies.
fn offers() -> List<Edge<Text, Offer>> {
  [
    Edge { from: "USD", to: "EUR", label: Offer { dealer: "Ada", rate: 0.92 } },
    Edge { from: "EUR", to: "USD", label: Offer { dealer: "Ada", rate: 1.08 } },
    Edge { from: "EUR", to: "GBP", label: Offer { dealer: "Ada", rate: 0.84 } },
    Edge { from: "EUR", to: "GBP", label: Offer { dealer: "Bo", rate: 0.87 } },
    Edge { from: "GBP", to: "USD", label: Offer { dealer: "Cy", rate: 1.27 } },
  ]
}

fn gain_percent(cycle: Cycle<Text, Offer>) -> F64 {
  var rate = 1.0
  for offer in cycle.labels() { rate *= offer.rate }
  (rate - 1.0) * 100.0
}

fn trades(cycle: Cycle<Text, Offer>) -> Text {
  cycle.edges.map(edge => "{edge.from} to {edge.to} with {edge.label.dealer}").join(", ")
}

fn report_profitable_loops() {
  for cycle in cycles.find(offers()) {
    gain = gain_percent(cycle)
    if gain > 0.0 { Console.print("gain {gain.to_fixed(2)}%: {trades(cycle)}") }
  }
}

// A trader can only use a loop that passes through a currency that they hold, and wants a short
// one.
fn report_short_loops(held: List<Text>, most_trades: Size) {
  for cycle in cycles.find_narrowed(offers(), max_edges: most_trades, through: :nodes(held)) {
    Console.print("short loop, {gain_percent(cycle).to_fixed(2)}%: {trades(cycle)}")
  }
}

fn main() {
  report_circular_imports()
  report_what_new_imports_close([
    Edge { from: "lexer", to: "main", label: 2 },
    Edge { from: "main", to: "errors", label: 2 },
  ])
  report_profitable_loops()
  report_short_loops(["USD"], 2)
}
