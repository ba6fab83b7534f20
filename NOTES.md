# Notes

## Open questions
None.

## Rules that must always hold
1. Whatever I'm handed is a real cycle of my graph, which visits no node twice, and begins at its
   least node, chosen or not.
2. If I run to the end, I get each cycle exactly once, however many chosen nodes or edges it passes
   through. That includes self-loops, and each choice among parallel edges. If I narrow the search,
   I get just the cycles of the full search that meet my limit and my choice.
3. The same edges and choice always give the same order, and a limit never changes it.
4. Filtering gives me the same cycles as deleting the rejected nodes first, and my filter is asked
   only at the start. Choosing a rejected node, or an edge that touches it, adds nothing.
5. If I choose a position that's outside my list, I'm refused, and never told that there are no
   cycles.
6. Moving on drops only the rest of the last cycle's group, so every later group comes whole and in
   order. What I'm told about the cycles that it dropped is true, and a count that was cut short
   never looks like an exact one. It's exact up to the number that I ask for, and beyond that while
   it's cheap. "At least N" is right for a large group, even where N is far below the truth.
7. The time that I wait is bounded, however many cycles or dead ends there are.
   - The wait for the next result is linear in the graph's size, however much I choose. Only a limit
     K below the number of nodes relaxes that, to a number of linear passes in proportion to K, plus
     one for each group that's found empty. A greater limit costs no more than none.
   - Moving on keeps to the same bounds, unless I ask it to count further, and its time doesn't grow
     with the other tangles.
   - Where every node has few edges, a whole run with a small limit takes about linear time.
   - These take a few seconds at most with 100,000 nodes or loops: a small limit on a market whose
     main currency is its least node, a limit that's too small for loops that share only a hub, and
     the first cycle under a generous limit. README.md lists the searches that stay slow.
8. The memory that a search holds is linear in the graph's size, however long it has run and
   whatever its limit. Edges that my filter rejected add nothing to it, or to a copy.

## Other rules
- A position outside the list is refused before the filter is asked anything, and even if the limit
  is 0. The failure names the first such position among the choices.
- The filter is asked about every node even if the limit is 0 or the choice is empty. Once it fails,
  it's asked about no more.
- A batch of size 0 doesn't change which group moving on passes over.
