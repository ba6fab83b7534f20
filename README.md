# cycles
Lists the simple cycles of a directed graph one at a time, by Johnson's algorithm. There may be
exponentially many, but the work between one and the next is linear in the graph's size, and so is
the memory that a search holds. So you can take the first few and stop, or carry on later. You can
also narrow a search to short cycles, or to those through chosen nodes or edges, and move on from a
group of cycles once you've seen enough of it.

Add it to your project with `stet add PATH_TO_THIS_FOLDER local/cycles`.

```stet
import local/cycles { Edge }

fn main() {
  edges = [
    Edge { from: "b", to: "a", label: 1 },
    Edge { from: "a", to: "b", label: 2 },
    Edge { from: "a", to: "b", label: 3 },
    Edge { from: "c", to: "c", label: 4 },
  ]

  for cycle in cycles.find(edges) { Console.print("{cycle.nodes()} by {cycle.labels()}") }

  var search = cycles.find_among(edges, node => node != "c")
  first_few = search.next_up_to(10)
  Console.print("{first_few.size} without c")

  for cycle in cycles.find_narrowed(edges, max_edges: 2, through: :edges([2])) {
    Console.print("{cycle.labels()} is short, and takes the edge at position 2")
  }

  var examples = cycles.find(edges)
  while examples.next() is some(cycle) {
    Console.print("{cycle.nodes()} and {examples.move_on()} more")
  }
}
```
```text
["a", "b"] by [2, 1]
["a", "b"] by [3, 1]
["c"] by [4]
2 without c
[3, 1] is short, and takes the edge at position 2
["a", "b"] and 1 more
["c"] and 0 more
```
demo/main.stet has two longer examples, each with a narrowed search too: circular imports, and loops
of currency offers.

| Call | What it does |
|-|-|
| `find(edges)` | Starts a search. This sorts the nodes, so it takes O(E + N log N), once. |
| `find_among(edges, keep)` | The same, without the nodes that `keep` rejects. It asks about each node once, in ascending order, before it returns. If `keep` fails, so does the call. |
| `find_narrowed(edges, max_edges: …, through: …, keep: …)` | The same, for only some of the cycles. Give any of the three, as described below. |
| `search.next()` | Returns the next cycle, or none from then on. With no limit, it takes O(N + E). |
| `search.next_up_to(limit)` | Returns the next few. There are fewer than `limit` only at the end. For no limit, pass `Size.largest()`. |
| `search.move_on()` | Passes over the rest of the last cycle's group, and says how many cycles that was, as described below. |
| `cycle.edges`, `cycle.nodes()`, `cycle.labels()` | What the cycle passes through, from its least node. That node isn't repeated at the end. |
| `cycle.positions` | Where those edges were in your list. This tells equal edges apart. |

- **A graph is its list of edges.** A node can be anything that's `Ordered` and a `Key`, such as a
  number, a text or a tuple, but not a float. A label can be anything that can be copied, or `()`.
  Each cycle has its own copies, so put a large label in a `Frozen`.
- **A self-loop is a cycle,** and cycles that take different parallel edges are different, even if
  those edges are equal.
- **The order** is by least node, and then dictionary order of `positions`. So a node's edges are
  tried in the order that you gave them. The shortest cycles don't come first.
- **A search is a value,** which you can keep in a field or copy, but can't save as bytes or JSON.
  To advance it, call `next` or `next_up_to`. It's an iterator too, but `for`, `first()`, `list()`
  and the like use it up. To keep the search where it is, write `(copy search).list()`.
- **What a filter rejects is dropped at the start,** so a search and its copies hold only as much as
  if you had deleted those edges. Positions still refer to your whole list.

On one core, it lists the 1,112,073 cycles of a complete graph of ten nodes in about 0.2 s, and sets
up a graph of a million edges in about 0.3 s.

The linear bound is on each wait, so a whole run can be quadratic even if its cycles are short.
[What stays slow](#what-stays-slow) lists the cases.

## Narrowing a search
| Argument | The cycles that it keeps | Their groups, in ascending order |
|-|-|-|
| `max_edges: 4` | Those of at most four edges. A self-loop has one, and 0 keeps nothing. | Their least node, if there's no choice |
| `through: :nodes(["EUR", "USD"])` | Those through at least one of these nodes | Their least chosen node |
| `through: :edges([7, 2])` | Those through at least one of the edges at these positions in your list, and not their parallel twins | Their lowest chosen position |

- Within a group, cycles are in dictionary order of positions, read from that node or edge onward.
  Each still begins at its least node. A limit only leaves cycles out, and never reorders them.
- Repeats and the order of the choices don't matter. An empty choice keeps nothing, and a node that no
  edge names adds nothing.
- A position outside the list makes the call fail with `NoSuchEdge`.
- `keep` is asked as `find_among` asks it, and wins over a choice.

| The search | Each wait |
|-|-|
| No limit, however much is chosen | O(N + E) |
| A limit no less than the number of nodes | The same, since it's the same search |
| A smaller limit K | O(K) passes of O(N + E), plus one for each group that it finds empty |

Those passes only look at what's within K edges of the group's node or edge. So where every node has
few edges, a whole run with a small limit takes about linear time. Memory is linear whatever the limit.
Choosing edges about doubles it and the setup, and makes waits a few times longer.

Most searches need far fewer passes than that. Each of these takes 0.1 to 0.2 s, with its setup:
- With a limit of 4, the 484,120 loops among 20 currencies with two dealers.
- With a limit of 4 or 10, the 200,000 cycles of a market whose main currency is its least node.
- Finding that a wrapped grid of 500 by 500 nodes has no cycle of five edges or fewer.
- Finding that 100,000 loops of four edges, which share only a hub, have no cycle of three.
- With a limit of 50,000 or 90,000, the first cycle of a well mixed graph of 100,000 nodes.

## Moving on to the next group
`search.move_on()` passes over what's left of the group of the last cycle that the search handed out,
alone or in a batch. The next result is the first cycle of the next group that has any. It works on
any search, and the groups are those in the table above, or by least node if nothing is chosen. So a
cycle through two chosen edges is only in the group of the lower.

| It returns | Which prints as | When |
|-|-|-|
| `:exactly(3)` | `3` | It counted all the cycles that it passed over, of those that this search would have given. |
| `:exactly(0)` | `0` | Before the first cycle, if the group has no more, if you've just moved on, and after the end |
| `:at_least(500)` | `at least 500` | It counted that many, and dropped any others without looking for them. |

A group can hold exponentially many cycles, so **the count isn't always exact.** It is if ten or fewer
were left. Beyond that, it goes on for as long as it's cheap, which is a few thousand steps and a few
passes over the group's own part of the graph. That's the nodes that it's tangled with, and with a
limit, only those in reach. So moving on costs at most those and a dozen waits, however large the group
is, and however many other tangles there are. "At least" may be far below the truth. Work is measured
in steps and not by the clock, so the same calls always give the same report.

`move_on(exact_up_to: 1000)` raises the ten, and may take a wait for each cycle. With
`Size.largest()` the count is always exact, and takes nearly as long as listing the group would.

With 12 bad imports among 3,000 modules, each on a vast number of cycles, getting one cycle for each
takes about 5 ms in all. One cycle from each of 12,500 separate tangles takes about 0.4 s.

## What stays slow
These keep the bounds above, but can take time that's quadratic in the graph's size.
- **A hub that's on many cycles, and isn't the least node or the first that's chosen.** Its edges are
  tried again for each of those cycles, with a limit or without. A hub with edges to and from 100,000
  others takes 0.05 s in all if it's the least node, and nearly four minutes if it's the greatest. To
  avoid that, choose the hub for one search, and reject it in a second. In a market with two main
  currencies, the second is such a hub.
- **Very many chosen edges on one node.** Each is a group, which tries that node's edges again.
- **Many loops that all go through the same two or more hubs in turn,** with a limit that's too small
  for them. That's a single wait, which takes several seconds for 20,000 loops.
- **Many groups in one large tangle,** such as a long two-way chain, with no limit or a large one. Each
  group can take a pass over the tangle, and moving on from it a few more. With a large limit, that's
  so even if the groups have no cycles.

## What's proved
These hold for every graph. The proofs are checked for Int and Text nodes with Int labels, and with no
filter or one that rejects any given set of nodes. Other types and filters run the same code. The
names in brackets are in proved.stet. The proofs don't rule out a panic from one of the checks in the
next section.
- Each result is a simple cycle of your graph that begins at its least node, and its `edges` are the
  ones at its `positions`. `nodes()` and `labels()` are those edges' sources and labels, in order.
- Run to the end, a search misses no cycle and gives none twice (`run_to_end`).
- The results come in the order given above, so the same edges always give the same list.
- With a filter, the results are exactly the cycles whose nodes were all kept. Deleting the other
  nodes first gives the same edges in the same order (`filter_and_delete`).
- A narrowed search gives exactly those of these cycles that meet its limit and its choice, each once,
  in its own order as given above. With a filter that can't fail, it's refused just when a chosen
  position is outside the list (`run_narrowed`).
- `next_up_to` returns the first cycles that are left, in order, and leaves all the others. It returns
  fewer than `limit` only if there are no more.
- `move_on` drops just what's left of the last cycle's group, so the later groups come whole and in
  the same order (`take_and_move_on`). It drops nothing before the first cycle, straight after another
  move, or after the end.
- Its report is true: it dropped n cycles if it says `:exactly(n)`, and n or more if it says
  `:at_least(n)`. The report is exact whenever it dropped no more than `exact_up_to`.
- Every call of `find`, `find_narrowed`, `next`, `next_up_to` and `move_on` ends, and no index is out
  of range.
- **With no limit, the work between results is linear.** A call of `next` takes at most 72 steps for
  each edge, or 120 if edges are chosen. The cycle that it then copies out is linear in size too.
- **With a limit K, it's bounded, but not always linear.** A call of `next` takes at most
  15 × (4K + G) steps for each edge, where G is the number of groups that the call finishes, including
  empty ones. There's a group for each node, or for each chosen node or edge, so one wait can be
  quadratic even if K is small. A limit of at least twice the number of edges has the same bound as no
  limit. That this is so from the number of nodes upward is only tested.
- **Moving on is bounded, however large the group.** It takes at most 4,000 steps, plus 16 for each
  edge, plus `exact_up_to` + 2 times the bound for `next`, with G = 1.
- **Memory is linear.** However long a search has run, and whatever its limit, its lists hold at most
  22 items for each edge that the filter kept, or 35 if edges are chosen, plus 2 (`held_after`,
  `held_after_narrowed`). That still holds after moving on (`held_after_moving_on`).

Those four bounds are on steps and items, so real time and bytes are only tested. In the three on
steps, "each edge" means each that you gave, even if a filter rejects it.
- A step is one pass of one of the search's loops, as that loop counts it. That nothing slow goes
  uncounted is only tested. Steps leave out the setup, copying cycles (including those that `move_on`
  counts), and what your nodes and labels cost to copy and compare.
- One of your edges is one item, whatever its size. Items are counted between calls, and leave out the
  lists' spare room.

## What's checked at run time
`next` and `move_on` check a few lookups and totals, and would panic if the package had a bug. The
setup checks that its numbered edges are in range and in order, and that none is kept twice. The counts
of steps are checked for overflow. So a program that says `must not panic` can't use this package,
though `must only panic explicitly` is fine.

## What's only tested
- **Real time, and so any work that the steps leave out.** test/large.stet runs graphs of up to 1.5
  million edges. On six that have many dead ends, many starts with no cycle or many rejected nodes, it
  allows the setup 5 µs for each edge, and each of the first three waits 1 µs for each edge. Five of
  them are also searched with a limit of 5, with chosen nodes, and with chosen edges.
- **That a whole run with a small limit is about linear.** That script allows 5 s for each of 22
  narrowed runs, on graphs of up to a million edges. Random markets, and random loops through a hub,
  are held to 20 steps for each node and edge, and for each edge of the cycles that they give.
- **That a generous limit hardly delays the first cycle.** That script allows 5 s on a graph of 100,000
  nodes. Random sparse graphs and grids are held to 60 steps for each node and edge.
- **That moving on is quick, and counts a large group exactly if that's cheap.** That script allows a
  move 1 µs for each edge, on four graphs of up to a million edges, and 5 s for each of seven whole
  runs that move on after every cycle. That other tangles add nothing is tested on random ones.
- **A tighter count of steps,** 8 for each node and edge, on random graphs and ones built to be slow.
  With a limit K, it's 2 × (2K + G) for each.
- **Real memory.** That script checks that three million cycles don't raise the peak by a megabyte,
  and that the peak on the large graphs is under 320 bytes for each edge of the largest, or 640 with
  chosen edges. On generated graphs, a copy of a filtered search takes exactly as many bytes as if
  the edges had been deleted.
- **When the filter is called,** and that its failure reaches you.
- **That a program with its own types can be released.** test/user-release.sh adds the package to a
  new project, and releases and runs it with eight kinds of node, and then with the example above.
  Such a release proves the search's invariants again, which takes about half a minute on four cores
  the first time.

## The code
cycles.stet numbers the caller's nodes and edges. In search/, johnson.stet walks the numbered graph,
blocks.stet keeps it out of dead ends, and components.stet keeps it where there are cycles to find.
With a limit, limited.stet does the walking. distances.stet and dead_ends.stet tell it which edges
aren't worth taking, and schedule.stet tells it when the distances are worth measuring.
engine.stet picks between the two, and groups.stet turns chosen edges into chosen nodes for them.
It also counts the cycles that moving on passes over.
The proofs/ folders have the lemmas, and search/proofs/work.stet says why the work is linear.
