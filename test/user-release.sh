#!/bin/sh
# Releases a program that adds this package and brings its own types of node, and then runs it.
#
# A user's release proves the package's type claims and `proved require`s again, for the user's own
# types. So a change can pass every proof here, and still stop users from releasing.
set -eu

package=$PWD
project=$(mktemp -d)
trap 'rm -rf "$project"' EXIT
cd "$project"

stet new . tool empty >/dev/null
stet add "$package" local/cycles >/dev/null

cat >src/main.stet <<'END'
import local/cycles { Edge }

data Version { major: Int, name: Text }

Version is Ordered

type Port = Int where 1 <= it <= 65_535

data Offer { rate: F64, dealers: Set<Text> }
data Unknown { name: Text }

// Makes each of the package's calls on a graph of two nodes.
fn try_out<Node: Ordered + Key + Copy, Label: Copy>(kind: Str, low: Node, high: Node, label: Label) {
  edges = [
    Edge { from: high, to: high, label },
    Edge { from: high, to: low, label },
    Edge { from: low, to: high, label },
  ]

  var search = cycles.find(edges)
  first = search.next() else panic("the graph has a cycle")
  rest = search.next_up_to(5)
  filtered = cycles.find_among(edges, node => node != low).map(cycle => cycle.positions)
  short = cycles.find_narrowed(edges, max_edges: 1).map(cycle => cycle.positions)
  by_node = cycles.find_narrowed(edges, through: :nodes([high])).map(cycle => cycle.positions)
  by_edge = cycles.find_narrowed(edges, 2, :edges([1]), _ => true).map(cycle => cycle.positions)
  var moved = cycles.find_narrowed(edges, through: :nodes([high]))
  _ = moved.next()
  passed = moved.move_on()
  is_right =
    first.nodes() == [low, high]
      and first.labels().size == 2
      and rest.map(cycle => cycle.positions) == [[0]]
      and filtered == [[0]]
      and short == [[0]]
      and by_node == [[0], [2, 1]]
      and by_edge == [[2, 1]]
      and "{passed}" == "1"
  if not is_right { panic("the cycles are wrong") }
  Console.print(kind)
}

fn is_known(name: Str) -> Bool {
  if name != "a" { fail Unknown { name } }
  true
}

fn main() {
  try_out<Int, ()>("Int", -1, 1, ())
  try_out<u8, F64>("u8", 0, 255, 0.5)
  try_out<Port, Bool>("range", 80, 443, true)
  try_out<Text, Text>("Text", "a", "b", "uses")
  try_out<Str, Str>("Str", "a", "b", "uses")
  try_out<(Int, Text), Int>("tuple", (1, "b"), (2, "a"), 7)
  try_out<List<Int>, Frozen<Text>>("list", [1], [1, 0], Frozen.of("large"))
  (early, late) = (Version { major: 1, name: "b" }, Version { major: 2, name: "a" })
  try_out("record", early, late, Offer { rate: 1.5, dealers: Set() })

  edges: List<Edge<Text, ()>> = [Edge { from: "a", to: "b", label: () }]
  _ = cycles.find_among(edges, name => is_known(name)) catch e {
    Console.print("refused {e.name}")
    return
  }
}
END

stet release
out/main >printed
printf '%s\n' Int u8 range Text Str tuple list record 'refused b' | diff - printed

# What a release proves depends on what the program calls, so the README's example is tried too.
readme_block() { sed -n "/^\`\`\`$1\$/,/^\`\`\`\$/p" "$package/README.md" | sed '1d;$d'; }

readme_block stet >src/main.stet
stet release
out/main >printed
readme_block text | diff - printed
