// Tests of narrowed searches, as the package's users see them. A cycle is written as its positions.
import cycles { NoSuchEdge, Through }
import ../search/samples { Sample, SampleNode }
import ./helpers {
  allowed_cycles, doubled_ring, edges_of, ends_of, example, in_groups, lettered, listed, name_of,
}

test "a limit leaves out the longer cycles" {
  all: List<List<Int>> = [[1, 0], [1, 2, 3], [1, 2, 5, 8], [1, 2, 7], [2, 5, 6], [4]]
  expect listed(cycles.find(example())) == all
  expect listed(cycles.find_narrowed(example(), max_edges: 0)) == []
  expect listed(cycles.find_narrowed(example(), max_edges: 1)) == [[4]]
  expect listed(cycles.find_narrowed(example(), max_edges: 2)) == [[1, 0], [4]]
  expect listed(cycles.find_narrowed(example(), max_edges: 3))
    == [[1, 0], [1, 2, 3], [1, 2, 7], [2, 5, 6], [4]]
  expect listed(cycles.find_narrowed(example(), max_edges: each(4, Size.largest()))) == all
}

test "a node that was too far out along one path is tried along a shorter one" {
  expect listed(cycles.find_narrowed(lettered("ab bc cd da ac"), max_edges: 3)) == [[4, 2, 3]]
}

test "chosen nodes keep the cycles through them, grouped by the least that's chosen" {
  expect listed(cycles.find_narrowed(example(), through: :nodes(["c"])))
    == [[1, 2, 3], [4], [2, 5, 6], [1, 2, 5, 8], [1, 2, 7]]
  expect listed(cycles.find_narrowed(example(), through: :nodes(["d", "z", "a", "d"])))
    == [[1, 0], [1, 2, 3], [1, 2, 5, 8], [1, 2, 7], [2, 5, 6]]
  expect cycles.find_narrowed(example(), through: :nodes(["d", "c", "b", "a"])).list()
    == cycles.find(example()).list()
  expect listed(cycles.find_narrowed(example(), through: :nodes([]))) == []
}

test "chosen edges keep the cycles through them, grouped by the lowest that's chosen" {
  expect listed(cycles.find_narrowed(example(), through: :edges([7]))) == [[1, 2, 7]]
  expect listed(cycles.find_narrowed(example(), through: :edges([5, 2, 5])))
    == [[1, 2, 3], [2, 5, 6], [1, 2, 5, 8], [1, 2, 7]]
  expect listed(cycles.find_narrowed(example(), through: :edges([8, 4, 6, 0])))
    == [[1, 0], [4], [2, 5, 6], [1, 2, 5, 8]]
  expect listed(cycles.find_narrowed(example(), through: :edges([]))) == []
}

test "a position outside the list is refused, whatever else is asked for" {
  expect cycles.find_narrowed(example(), through: :edges([7, 9])) fails NoSuchEdge { position: 9 }
  expect cycles.find_narrowed(lettered(""), through: :edges([0])) fails NoSuchEdge { position: 0 }
  expect cycles.find_narrowed(
    example(),
    0,
    :edges([12, 9]),
    _ => panic("the filter isn't asked"),
  ) fails NoSuchEdge { position: 12 }
}

test "a cycle begins at its least node, even if that isn't chosen" {
  search = cycles.find_narrowed(lettered("ca bc ab"), through: :nodes(["c"]))
  expect search.map(cycle => (cycle.nodes().join(""), cycle.positions)) == [("abc", [2, 1, 0])]
}

// Searches the example without a, and checks what the filter is asked.
fn without_a(max_edges: Size, through: Through<Text>) -> List<List<Int>> {
  var asked = List<Text>()
  search = cycles.find_narrowed(example(), max_edges, through, node => {
    asked.push(node)
    node != "a"
  })

  expect asked == ["a", "b", "c", "d"]
  listed(search)
}

test "the filter is asked as ever, and wins over a choice" {
  expect without_a(Size.largest(), :nodes(["a"])) == []
  expect without_a(3, :nodes(["c"])) == [[4], [2, 5, 6]]
  expect without_a(3, :edges([3, 6])) == [[2, 5, 6]]
  expect without_a(2, :edges([3, 6])) == []
  expect without_a(0, :nodes([])) == []
}

test "choosing a node and rejecting it share out the cycles between two searches" {
  chosen = listed(cycles.find_narrowed(example(), through: :nodes(["c"])))
  others = listed(cycles.find_among(example(), node => node != "c"))
  expect others == [[1, 0]]
  expect (chosen + others).sorted() == listed(cycles.find(example())).sorted()
}

data Unknown { node: Text }

fn is_known(node: Str) -> Bool {
  if node == "c" { fail Unknown { node } }
  true
}

test "the filter's failure reaches the caller" {
  expect cycles.find_narrowed(example(), 2, :edges([0]), node => is_known(node)) fails Unknown {
    node: "c",
  }
}

test "a limit passes over a vast number of long cycles at once" {
  expect listed(cycles.find_narrowed(doubled_ring(), max_edges: 39)) == [[81, 80]]
}

test "so does a chosen node or edge" {
  max_edges = each(40, Size.largest())
  expect listed(cycles.find_narrowed(doubled_ring(), max_edges, :nodes([0]))) == [[81, 80]]
  expect listed(cycles.find_narrowed(doubled_ring(), max_edges, :edges([81]))) == [[81, 80]]
}

test "a limit and a filter give what brute force does" (sample: Sample, reject: SampleNode?) {
  ends = ends_of(sample)
  rejected: List<Int> = if reject is some(node) { [name_of(node)] } else { [] }
  for max_edges in 0..8 {
    search = cycles.find_narrowed(edges_of(ends), max_edges, keep: node => not rejected.has(node))
    expect listed(search) == allowed_cycles(ends, max_edges, rejected)
  }
}

test "chosen nodes give what brute force does, with any limit and filter" (
  sample: Sample,
  choices: List<SampleNode>,
  reject: SampleNode?,
) {
  ends = ends_of(sample)
  chosen = choices.first_items(4).map(name_of)
  rejected: List<Int> = if reject is some(node) { [name_of(node)] } else { [] }
  for max_edges in 0..8 {
    search = cycles.find_narrowed(edges_of(ends), max_edges, :nodes(chosen), node => {
      not rejected.has(node)
    })

    allowed = allowed_cycles(ends, max_edges, rejected)
    expect listed(search)
      == in_groups(allowed, at => chosen.first_where(node => node == ends[at].0))
  }
}

test "so do chosen edges" (sample: Sample, choices: List<u8>, reject: SampleNode?) {
  ends = ends_of(sample)
  chosen: List<Size> = choices.filter_map(choice => {
    if ends.is_empty() { none } else { Size.of(Int(choice) % ends.size) }
  })

  rejected: List<Int> = if reject is some(node) { [name_of(node)] } else { [] }
  for max_edges in 0..8 {
    search = cycles.find_narrowed(edges_of(ends), max_edges, :edges(chosen), node => {
      not rejected.has(node)
    })

    allowed = allowed_cycles(ends, max_edges, rejected)
    expect listed(search) == in_groups(allowed, at => if chosen.has(at) { at } else { none })
  }
}

test "a narrowed search pauses, copies and gives batches" (sample: Sample) {
  edges = edges_of(ends_of(sample))
  through: Through<Int> = each(
    :anything,
    :nodes([name_of(1), name_of(4)]),
    :edges(List.filled_by(edges.size / 2, i => 2 * i)),
  )

  var search = cycles.find_narrowed(edges, each(3, Size.largest()), through)
  all = (copy search).list()
  var taken = 0
  for batch in all.chunks(2) {
    expect (copy search).list() == all[taken..]
    expect search.next_up_to(2) == batch
    taken += batch.size
  }

  expect search.next() is none and search.next() is none
  expect all.all(cycle => cycle.edges == cycle.positions.map(at => edges[at]))
}
