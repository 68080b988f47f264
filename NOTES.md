# Notes

## Open questions about the spec
- **Does unlocked memory fail the run?** The spec says to check that the program locks its memory, but only names a fault as a failure. Here it fails, since a quiet bench may never evict a page that a busy wheelchair would. A script can ask for less, with `lock some`.
- **What if a critical thread faults and another is missing?** The spec has both "fails" and "inconclusive". Here the run fails, since the fault was seen whatever else wasn't. The report gives both.
- **What if memory is unlocked and a critical thread is missing?** Here that's inconclusive, since the wrong process may have been watched.

## Rules that must always hold
1. If one of my critical threads is seen to fault even once after warmup, the run fails.
2. Faults during warmup, or in my other threads, never fail the run.
3. The run never passes if a critical thread was missing or vanished early, or if the script didn't finish.
4. The run never passes unless my program's memory was seen to be locked.
5. Each late fault is reported once, under the maneuver that was under way, with the memory changes seen near it.
