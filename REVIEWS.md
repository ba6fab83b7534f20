# Reviews

## 2027-01-06, at f495bba
**No bug was found.** All of this was tried from separate programs that add the package.
- 60,000 random graphs with self-loops, parallel edges and the extreme Ints as nodes, against a new
  brute force. Each had a random limit, choice and filter, and a random mix of batches, copies and
  moves. Every cycle, its order and all 179,979 reports were right, including 246 of "at least".
- Ten shapes of graph at two sizes, up to 240,000 edges, with no limit, 6 and 50, and each kind of
  choice. The setup and the first five waits and moves each took under half a second.
- Odd text as nodes, NaN as labels, and positions just outside the list and far outside it.
- Moving on inside `for cycle in search`, or after `search.first()`. The compiler refuses both.
- Releasing the README's example under `must only panic explicitly`, and `stet prove deps` there.

### For the owner to decide
These could hurt a user, but each is within the bounds that the tickets and NOTES.md allow. The times
are from single runs, some with other runs beside them.
1. **There's no way to move on without counting.** A move may spend a few passes over the whole graph
   on its count, however small the group's part of it. Take 12,500 separate rings of 40 nodes, with
   two parallel edges for each step, which is a million edges. Getting one cycle from each and moving
   on took 199 s. Searching each ring by itself for its first cycle took 0.08 s in all.
   `exact_up_to: 0` is no faster. Should a caller be able to do without the count?
2. **A generous limit can be far slower than none.** On 300,000 random edges among 100,000 nodes, the
   first cycle has 43,725 edges, and took 7 ms after the setup. With `max_edges: 50_000`, that same
   cycle took over a minute. With `max_edges: 1000`, the first took 2.7 s.
3. **With a hub, one wait can be quadratic even under a small limit.** Take n loops a→hub→b→c→a that
   share only the hub, which is the greatest node. With `max_edges: 3`, finding that there's no cycle
   took 1.5 s, 6 s and 23 s for n = 25,000, 50,000 and 100,000.
4. **Choosing many edges can make a whole run quadratic.** Listing 100,000 self-loops on one node took
   16 ms. With every edge chosen, it hadn't ended after 280 s. Nor had the README's hub of 100,000
   spokes as the greatest node, which took 32 s with a limit of 2.
5. **The count isn't always exact,** which is the open question in NOTES.md. It can be far below the
   truth. A ring of 80,000 nodes with two edges for each step reports "at least 34", where 2^80,000 − 1
   were passed over.

## 2027-01-06, at 9b5b477
**No bug was found.** The code is the same as above, so this looked at other types, other targets and
memory. All of it was tried from separate programs that add the package.
- Fifteen types of node, among them Bool, `()`, Char, u64, i128, Decimal, arrays, Frozen and records.
  Each had 3,000 random searches with limits, choices, filters and moves, natively and as JavaScript.
  All gave the same answers as with Int nodes.
- Ten types of label, among them stored functions, secrets, borrows, a 160 KB array and a search.
- A wrapper built for Python, JavaScript and Wasm, on 2,000 graphs, against a brute force in Python.
  All three gave the right 13,933 cycles, and the same 1,430 true reports, including 41 of "at least".
- Four tasks with copies of a paused search, and four that shared one. No cycle was lost or repeated.
- Filters that keep state, read a file or fail, and a graph with no edges.
- 200,000 rounds of starting, copying, moving on and dropping searches, with failed starts between.
  The peak memory didn't grow.
- Nodes that might hash or sort badly, exact counts of 199,999 cycles, and the longest wait of a whole
  run (or its first 4 s). These ran at two sizes, and the smaller also under `stet run` and as
  JavaScript. No wait took over 70 ms.
- Releasing seven users' programs, and two of them under `must only panic explicitly`. With that line,
  a caller still has to deal with its own indexes, such as the demo's `cycle.edges[0]`.

### For the owner to decide
Both are within the bounds that the tickets and NOTES.md allow. The figures are from single runs, and
the five points above still stand.
1. **A small limit that leaves nothing out can turn milliseconds into minutes, even if the hub is the
   least node.** Take a hub with edges to and from n nodes, each of which has edges to and from one
   more node of its own. All 2n cycles have two edges. For n = 100,000, listing them took 41 ms with no
   limit, 30 ms with `max_edges: 3`, and 285 s with `max_edges: 4`. For n = 25,000 and 50,000, that
   limit took 16 s and 67 s. Each wait is short, and a whole run is allowed to be quadratic, so this
   isn't counted as a bug. But the README's hub is only slow as the greatest node, and a user would
   expect a limit of 4 to save time.
2. **A search holds the edges that its filter rejected, and so does each copy.** Of a million edges
   with Text nodes, a filter kept 100. Each copy of that search took 43 ms and 106 MB, so keeping 20
   to page back through took 2.1 GB. With the other edges deleted first, all 20 took 0.2 ms and 0.2 MB.
   The README mentions rejected edges' cost only under "What's proved".
