# Notes

## Rules that must always hold
1. If a thread is seen to fault even once after warmup, and it's critical then or later, the run fails. That's so even if writing a core took those faults.
2. Faults during warmup, or in my other threads, never fail the run. The rare false failure from a skipped listing, which README.md describes, is accepted.
3. The run never passes unless my program and its critical threads went through the whole script:
   - The script finished, each of my orders was written to my program, and my program hadn't crashed by the end.
   - No critical thread was missing, vanished early, or was seen stopped once warmup was over.
   - Every bound thread was seen to run after the last step of each maneuver that binds it, and never stalled.
4. The run never passes unless my program's memory was seen to be locked.
5. Each late fault is reported once, under the maneuver that was under way, with the memory changes seen near it.
6. No maneuver is answered by something that my program printed during warmup.
7. A thread that runs at least once within every `active` limit is never said to have stalled, however late the samples come.
8. `--join` never changes the verdict or the exit code.
9. My program is never killed without first getting SIGTERM and its 5 s.
10. One interrupt never costs me a report that I'm reading.

## Other rules

### Threads
- A thread is critical from the first sample, at or after the end of warmup, in which it has a critical name. It stays so if it's renamed. A new thread inherits its creator's name, so one that a critical thread starts may be critical too.
- A minor fault counts as a major one does.
- A thread has ended as soon as it has taken a fatal signal or been sent SIGKILL.
- A critical thread has vanished even if another takes its name, or if it had just ended when it was first seen to be critical. One that ended during warmup hasn't.
- A thread that only sleeps or blocks isn't stopped. One that's ready to run but gets no processor can stall.
- `threads` counts stopped threads too.
- If it can't be read whether a bound thread ran, the run can't pass, but unlocked memory still fails it.

### Memory
- Memory that's locked only once touched (MCL_ONFAULT) is locked enough. The report gives its size apart.
- The regions that needn't be locked are those with no access, and those that Linux marks as ones it won't lock, such as devices and the vDSO.
- If memory can't be read, faults are still watched.
- Pages that enter or leave RAM count as a change. So does mapping another file, or another part of one, at the same addresses, but a new name for the same memory doesn't. Changes during warmup aren't kept.

### The script
- A critical name may be given twice. Each maneuver needs a step. A `threads` count that doesn't fit in 63 bits is refused.
- The script goes on after a fault, or a vanished, stopped or stalled thread, and stops if the process ends or a step fails.
- A maneuver's extra time also waits for a thread that's named during it. One that's started during it only has to have run at all, so that a stream of new threads can't keep a maneuver going for ever.
- An `await` takes the lines that came after the previous `await`'s line, after the latest `send` or `shell` step began, and in a maneuver, after the sample that ends warmup. Of a line that was under way by then, only the rest counts. Lines are kept from one maneuver to the next. If its limit runs out during a sample, it also takes what came by the end of that sample.
- A `send` fails if its line can't be written, because the program has closed its input.
- The script ends with its last maneuver's extra time, and no line is written after that. If lines are left, the reason gives the first and their number, unless the script had stopped for another reason.
- A `shell` step has no time limit and no input, and whatever it leaves running is killed. What the program leaves running gets SIGTERM and 5 s first.

### The report
- It gives every reason that was found, even one that another outweighs. A thread gets one reason for its first stop, one for its first stall, and one if it couldn't be read whether it ran. A stall's two times are the end of one sample and the start of another.
- In the table of work, a thread that ends keeps what its last sample showed, apart from a main thread's gap, and has no row in later maneuvers. A figure is `?` if any sample that it rests on couldn't be read. The gap counts in an `idle` maneuver too.
- Each late fault shows its five nearest memory changes.
- `--join` compares the times as they were measured, and not as the report rounds them. A thread that takes over another's name or id is a separate thread.
- The script doesn't wait for whoever reads the checker's standard error. Output that would put that reader over 16 MiB behind is left out, and a last line says how much. The report waits for the rest to be read, unless the checker is interrupted.
- An interrupted checker takes a last sample before its report. It waits for the report's reader as long as that keeps its end open, since a pager may pause for any time. A later SIGINT ends it at once, unless it comes within 200 ms of the first signal. A later SIGTERM or SIGHUP doesn't.
