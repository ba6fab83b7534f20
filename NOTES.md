# Notes

## Open questions
None.

## Rules that must always hold
1. Whatever I'm handed is a real cycle of my graph, and visits no node twice.
2. If I run to the end, no cycle is missed. That includes self-loops, and each choice among parallel
   edges. If I narrow the search, I get exactly the cycles of the full search that meet my limit and
   my choice. Moving on drops only the rest of the last cycle's group. Every later group comes whole,
   and in the same order as before.
3. I never get a cycle twice, however many chosen nodes or edges it passes through. Each begins at
   its least node, chosen or not. The same edges and choice always give the same order, and a limit
   never changes it.
4. Filtering gives me the same cycles as deleting the rejected nodes first, and my filter is asked
   only at the start. Choosing a rejected node, or an edge that touches it, adds nothing.
5. However many cycles or dead ends there are, the wait for the next result is linear in the graph's
   size, however much I choose. Only a limit K relaxes that, to a number of linear passes in
   proportion to K, plus one for each group that's found empty. Moving on keeps to the same
   bounds, unless I ask it to count further.
6. The memory that a search holds is linear in the graph's size, however long it has run and
   whatever its limit. Edges that my filter rejected add nothing to it, or to a copy.
7. Where every node has few edges, a whole run with a small limit takes about linear time. A limit
   that's no less than the number of nodes costs no more than none. These take a few seconds at most
   with 100,000 nodes or loops: a small limit on a market whose main currency is its least node, a
   limit that's too small for loops that share only a hub, and the first cycle under a generous limit.
8. If I choose a position that's outside my list, I'm refused, and never told that there are no
   cycles.
9. What I'm told about the cycles that I passed over is true. A count that was cut short never looks
   like an exact one. It's exact up to the number that I ask for, and beyond that while it's cheap.
   "At least N" is right for a large group, even where N is far below the truth.
10. The time to move on from one tangle doesn't grow with the others.

## Other rules
- A position outside the list is refused before the filter is asked anything, and even if the limit
  is 0. The failure names the first such position among the choices.
- The filter is asked about every node even if the limit is 0 or the choice is empty.
- A batch of size 0 doesn't change which group moving on passes over.
