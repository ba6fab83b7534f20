# cycles
Lists the simple cycles of a directed graph, one at a time. It's being built: see SPEC.md.
