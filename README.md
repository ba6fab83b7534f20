# cycles
This package lists the simple cycles of a directed graph, one at a time, by Johnson's algorithm. A
simple cycle is a loop of edges that visits no node twice. A build tool could use it to show the first
few circular imports, and a trading program to look through loops of currency offers.

A graph may have exponentially many cycles, but the wait from one to the next is linear in the graph's
size, and so is the memory that a search holds. So you can take the first few and stop, or carry on
later. You can also narrow a search to short cycles, or to those through chosen nodes or edges, and
move on from a group of cycles once you've seen enough of it.

## Trying it
Make a project, and add this folder to it.
```sh
stet new try-cycles tool empty
cd try-cycles
stet add PATH_TO_THIS_FOLDER local/cycles
```
Put this in src/main.stet.
```stet
import local/cycles { Edge }

fn main() {
  edges = [
    Edge { from: "b", to: "a", label: 1 },
    Edge { from: "a", to: "b", label: 2 },
    Edge { from: "a", to: "b", label: 3 },
    Edge { from: "c", to: "c", label: 4 },
  ]

  for cycle in cycles.find(edges) { Console.print("{cycle.nodes()} by {cycle.labels()}") }

  var search = cycles.find_among(edges, node => node != "c")
  first_few = search.next_up_to(10)
  Console.print("{first_few.size} without c")

  for cycle in cycles.find_narrowed(edges, max_edges: 2, through: :edges([2])) {
    Console.print("{cycle.labels()} is short, and takes the edge at position 2")
  }

  var examples = cycles.find(edges)
  while examples.next() is some(cycle) {
    Console.print("{cycle.nodes()} and {examples.move_on()} more")
  }
}
```
Then `stet run` prints these lines.
```text
["a", "b"] by [2, 1]
["a", "b"] by [3, 1]
["c"] by [4]
2 without c
[3, 1] is short, and takes the edge at position 2
["a", "b"] and 1 more
["c"] and 0 more
```
demo/main.stet has longer examples for the build tool and the trader. To see them, run
`stet run demo/main.stet` in this folder.

## The calls
| Call | What it does |
|-|-|
| `find(edges)` | Starts a search. This sorts the nodes, and finds no cycle yet. |
| `find_among(edges, keep)` | Starts one without the nodes that `keep` rejects. It asks about each node once, in ascending order, before it returns. If `keep` fails, so does the call. |
| `find_narrowed(edges, max_edges: …, through: …, keep: …)` | Starts one for only some of the cycles. You can give any of the three, as described below. |
| `search.next()` | Returns the next cycle. After the last, it always returns none. |
| `search.next_up_to(limit)` | Returns the next few. There are fewer than `limit` only at the end. For no limit, pass `Size.largest()`. |
| `search.move_on()` | Passes over the rest of the last cycle's group, and says how many cycles that was, as described below. |
| `cycle.edges`, `cycle.nodes()`, `cycle.labels()` | Give what the cycle passes through, from its least node. That node isn't repeated at the end. |
| `cycle.positions` | Gives where those edges were in your list. This tells equal edges apart. |

- **A graph is its list of edges.** A node can be anything that's `Ordered` and a `Key`, such as a
  number, a text or a tuple, but not a float. A label can be anything that can be copied, or `()`.
  Each cycle has its own copies, so put a large label in a `Frozen`.
- **A self-loop is a cycle,** and cycles that take different parallel edges are different, even if
  those edges are equal.
- **The order** is by least node, and then dictionary order of `positions`. So a node's edges are
  tried in the order that you gave them. The shortest cycles don't come first.
- **A search is a value,** which you can keep in a field or copy, but can't save as bytes or JSON.
  To advance it, call `next` or `next_up_to`. It's an iterator too, but `for`, `first()`, `list()`
  and the like use it up. To keep the search where it is, write `(copy search).list()`.
- **What a filter rejects is dropped at the start,** so a search and its copies hold only as much as
  if you had deleted those edges. Positions still refer to your whole list.

### Narrowing a search
A search gives its cycles in groups. If nothing is chosen, a group has those that share a least node.

| Argument | The cycles that it keeps | Their groups, in ascending order |
|-|-|-|
| `max_edges: 4` | Those of at most four edges. A self-loop has one, and 0 keeps nothing. | Their least node, if there's no choice |
| `through: :nodes(["EUR", "USD"])` | Those through at least one of these nodes | Their least chosen node |
| `through: :edges([7, 2])` | Those through at least one of the edges at these positions in your list, and not their parallel twins | Their lowest chosen position |

- Within a group, cycles are in dictionary order of positions, read from that node or edge onward.
  Each still begins at its least node. A limit only leaves cycles out, and never reorders them.
- Repeats and the order of the choices don't matter. An empty choice keeps nothing, and a node that no
  edge names adds nothing.
- A position outside the list makes the call fail with `NoSuchEdge`.
- `keep` is asked as `find_among` asks it, and wins over a choice.

### Moving on to the next group
`search.move_on()` passes over what's left of the group of the last cycle that the search handed out,
alone or in a batch. The next result is the first cycle of the next group that has any. It works on
any search, and the groups are those in the table above, or by least node if nothing is chosen. So a
cycle through two chosen edges is only in the group of the lower.

| It returns | Which prints as | When |
|-|-|-|
| `:exactly(3)` | `3` | It counted all the cycles that it passed over, of those that this search would have given. |
| `:exactly(0)` | `0` | Before the first cycle, if the group has no more, if you've just moved on, and after the end |
| `:at_least(500)` | `at least 500` | It counted that many, and dropped any others without looking for them. |

A group can hold exponentially many cycles, so **the count isn't always exact.** It is if ten or fewer
were left. Beyond that, counting goes on for as long as it's cheap, which is a small fixed amount of
work and a few passes over the group's own part of the graph. "At least" may be far below the truth.
Work is measured in steps and not by the clock, so the same calls always give the same report.

`move_on(exact_up_to: 1000)` raises the ten, and may take a wait for each cycle. With
`Size.largest()` the count is always exact, and takes nearly as long as listing the group would.

## How long it takes
Starting a search takes one sort of the nodes and a few passes over the edges. Choosing edges about
doubles that and the memory, and makes each wait a few times longer.

With no limit, each wait takes at most a few passes over the graph, however much is chosen. A limit
that's no less than the number of nodes gets the same search. With a smaller limit, a wait may take a
few passes for each edge of the limit, and for each group that turns out to be empty. Those passes
only look at what's within the limit of the group's node or edge, and most searches need far fewer.

### What stays slow
The bounds are on each wait. So these searches keep to them, but can take time that's quadratic in the
graph's size.
- **A hub that's on many cycles, and isn't the least node or the first that's chosen.** Its edges are
  tried again for each of those cycles, with a limit or without. A hub with edges to and from 100,000
  others takes 0.05 s in all if it's the least node, and nearly four minutes if it's the greatest. To
  avoid that, choose the hub for one search, and reject it in a second. In a market with two main
  currencies, the second is such a hub.
- **Very many chosen edges on one node.** Each is a group, which tries that node's edges again.
- **Many loops that all go through the same two or more hubs in turn,** with a limit that's too small
  for them. That's a single wait, which takes several seconds for 20,000 loops.
- **Many groups in one large tangle,** such as a long two-way chain, with no limit or a large one. Each
  group can take a pass over the tangle, and moving on from it a few more. With a large limit, that's
  so even if the groups have no cycles.
- **A large limit on a path that passes several large dead ends.** Take a ring of the ten least nodes.
  Each but the first has edges to and from the least node of its own copy of the well mixed graph in
  test/large.stet, and those are listed before the ring's edges. The first cycle takes 0.2 s with no
  limit, and 13 s with a limit of 3,000.

## What's proved
The compiler proves these for every graph. It checks them with Int and Text nodes, Int labels, and
either no filter or one that rejects a given set of nodes. Other types and filters run the same code.
The exact claims, with the numbers in their bounds, are in cycles.stet and proved.stet.

**The answers are right.**
- Each result is a simple cycle of your graph that begins at its least node, and its edges, nodes and
  labels are the ones at its positions.
- Run to the end, a search misses no cycle, gives none twice, and keeps to the order given above.
- Filtering gives the same cycles, in the same order, as deleting the rejected nodes first.
- A narrowed search gives just the cycles that meet its limit and its choice, each once and in its own
  order. If the filter can't fail, it's refused just when a chosen position is outside the list.
- A batch is the first cycles that are left, and is short only if there are no more.
- Moving on drops just the rest of the last cycle's group. Its report is true, and is exact whenever it
  dropped no more than `exact_up_to`.

**The work and the memory are bounded.**
- Every call of `find`, `find_narrowed`, `next`, `next_up_to` and `move_on` ends, and no index is out
  of range.
- With no limit, the steps from one result to the next are linear in the number of edges that you gave.
- With a limit, they're at most linear for each edge of the limit, and for each group that the wait
  gets to the end of. There may be a group for every node, so one wait can be quadratic.
- Moving on takes at most a fixed number of steps, a few passes over the graph, and `exact_up_to` + 2
  waits, however large the group is.
- After any mix of calls, the number of items in a search's lists is linear in the number of edges that
  the filter kept.

A step is one pass of one of the search's loops, as that loop counts it. Steps leave out the setup,
copying cycles, and what your nodes and labels cost to copy and compare. One of your edges is one item,
whatever its size, and items are counted between calls.

The proofs don't rule out a panic. The package checks a few lookups, totals and counts as it runs, and
would panic if it had a bug. So a program that says `must not panic` can't use it, though
`must only panic explicitly` is fine.

## What's only tested
- **Real time is only tested,** and so is whether the steps leave out anything slow. test/large.stet
  times setups, waits and moves on graphs of over a million edges.
- **Speeds that are better than the proved bounds are only tested.** A whole run with a small limit
  takes about linear time where nodes have few edges, on a market whose main currency is its least
  node, and on loops that share only a hub. A generous limit hardly delays the first cycle of a well
  mixed graph or a grid. A limit of at least the number of nodes costs no more than none, which is
  proved only from twice the number of edges upward.
- **Moving on is tested** to count a large group exactly if that's cheap, and to take no longer
  when the graph has other tangles.
- **Real memory is only tested.** It doesn't grow over millions of cycles, and a copy of a filtered
  search takes as many bytes as if the rejected edges had been deleted.
- **The filter's calls are only tested,** both for when they come and that a failure reaches you.
- **Other types of node and label are only tested.** test/user-release.sh releases and runs a program
  with several kinds of node, and then the example above. Your first release proves the search's
  invariants again, which takes under a minute on four cores.

`stet prove` checks the proofs, and `stet test --scripts` runs all the tests.

## The code
cycles.stet has the public calls, and terms.stet defines the terms of their claims. numbering.stet turns
the caller's graph into a graph of numbers, which is all that the code in search/ sees.

There, walk.stet makes the moves of a depth-first walk, and two searches steer it. With no limit,
johnson.stet does that. blocks.stet keeps it out of dead ends, and components.stet keeps it where there
are cycles to find. With a limit, limited.stet steers. distances.stet and dead_ends.stet tell it which
edges aren't worth taking, and schedule.stet tells it when the distances are worth measuring.
engine.stet picks between the two searches. groups.stet turns chosen edges into chosen nodes for them,
and counts the cycles that moving on passes over.

The proofs/ folders have the lemmas, and search/proofs/work.stet says why the work is linear.
