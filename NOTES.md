# Notes

## Open questions
- The spec asks for linear work between results, and says nothing of the setup. Putting the nodes in
  order takes a sort, so starting a search costs O(E + N log N), once. Is that acceptable?
- "Ordered node identifiers" is read as identifiers that `<` compares, and not as a list that gives
  their order. So the least node is the least by `<`.
- The spec bounds each wait, and not the whole run. On a large graph of two-way edges, such as a star
  or a chain, each short cycle can take a pass over the whole graph, so a run can take minutes
  (README.md has figures). Is that acceptable? Avoiding it would take more than Johnson's algorithm,
  such as splitting components where one node joins them, and new proofs of the bound on work.
- A program that says `must not panic` can't use the package. Does one need to? The three checked
  lookups would have to be proved in each user's release, and the counts kept from overflowing.

## Rules that must always hold
1. Whatever I'm handed is a real cycle of my graph, and visits no node twice.
2. If I run to the end, no cycle is missed. That includes self-loops, and each choice among parallel
   edges.
3. I never get a cycle twice. Each begins at its least node, and the same edges always give the same
   order.
4. Filtering gives me the same cycles as deleting the rejected nodes first, and my filter is asked
   only at the start.
5. However many cycles or dead ends there are, the wait for the next result is linear in the graph's
   size.
6. The memory that a search holds is linear in the graph's size, however long it has run.
