# Notes

## Open questions
- The spec doesn't say what to do when a script can't do without its list, as when it sorts the list in place or changes its records. Nothing is written, and the line is named, since a rewrite that still held the log wouldn't help.

## Rules that must always hold
1. The rewritten script prints what the original printed.
2. Each total sees the same records in the same order as before, and ties pick the same record.
3. A calculation never shares a pass with one whose final result it needs.
4. A loop with unrecognized effects is never merged.
5. There are no more passes than the dependencies force, and the reason given for each is true.
6. The log isn't held in memory. Where a part of it still is, the explanation says so.
7. The original script is never run and never overwritten.
