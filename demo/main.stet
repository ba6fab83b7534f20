// A program that uses the package twice: as a build tool would, and as a currency trader would.
import cycles { Edge }

// Each label is the line of the import statement.
fn report_circular_imports() {
  imports: List<Edge<Text, Int>> = [
    Edge { from: "main", to: "parser", label: 1 },
    Edge { from: "parser", to: "lexer", label: 2 },
    Edge { from: "parser", to: "errors", label: 3 },
    Edge { from: "lexer", to: "errors", label: 1 },
    Edge { from: "errors", to: "parser", label: 4 },
    Edge { from: "errors", to: "main", label: 5 },
    Edge { from: "errors", to: "vendor/log", label: 6 },
    Edge { from: "vendor/log", to: "errors", label: 1 },
  ]

  var search = cycles.find_among(imports, name => not name.starts_with("vendor/"))
  for cycle in search.next_up_to(2) {
    places = cycle.edges.map(edge => "{edge.from}:{edge.label}")
    Console.print("circular import: {places.join(" -> ")} -> {cycle.edges[0].from}")
  }

  if search.next() is not none { Console.print("and there are more") }
}

data Offer { dealer: Text, rate: F64 }

// Two dealers sell pounds for euros, so there are two loops through the same currencies.
fn report_profitable_loops() {
  offers: List<Edge<Text, Offer>> = [
    Edge { from: "USD", to: "EUR", label: Offer { dealer: "Ada", rate: 0.92 } },
    Edge { from: "EUR", to: "USD", label: Offer { dealer: "Ada", rate: 1.08 } },
    Edge { from: "EUR", to: "GBP", label: Offer { dealer: "Ada", rate: 0.84 } },
    Edge { from: "EUR", to: "GBP", label: Offer { dealer: "Bo", rate: 0.87 } },
    Edge { from: "GBP", to: "USD", label: Offer { dealer: "Cy", rate: 1.27 } },
  ]

  for cycle in cycles.find(offers) {
    var rate = 1.0
    for offer in cycle.labels() { rate *= offer.rate }
    if rate > 1.0 {
      trades = cycle.edges.map(edge => "{edge.from} to {edge.to} with {edge.label.dealer}")
      Console.print("gain {((rate - 1.0) * 100.0).to_fixed(2)}%: {trades.join(", ")}")
    }
  }
}

fn main() {
  report_circular_imports()
  report_profitable_loops()
}
