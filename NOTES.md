# Notes

## Open questions about the spec
- Should the faults that writing a core takes fail the run? If memory isn't all locked and in RAM, writing it can fault, and Linux counts that against the thread that crashed, where it can't be told from a real fault just before the crash. A crash is meant to be inconclusive, but rule 1 comes first. So for now, a critical thread that crashed fails the run if the sample that shows the crash also shows new faults.

## Rules that must always hold
1. If a thread is seen to fault even once after warmup, and it's critical then or later, the run fails.
2. Faults during warmup, or in my other threads, never fail the run.
3. The run never passes if a critical thread was missing or vanished early, or if the script didn't finish.
4. The run never passes unless my program's memory was seen to be locked.
5. Each late fault is reported once, under the maneuver that was under way, with the memory changes seen near it.
6. No maneuver is answered by something that my program printed during warmup.
7. The run never passes if a critical thread was seen stopped once warmup was over.
8. The run never passes unless every bound thread was seen to run after the last step of each maneuver that binds it, and never stalled.
9. A thread that runs at least once in every LIMIT is never said to have stalled, however late the samples come.
10. A script with no `threads`, `active` or `idle` line is judged only by faults, locks, missing, vanished and stopped threads, and whether it finished.
11. `--join` never changes the verdict or the exit code.
12. Without `--join`, no entries are joined, not even those whose times overlap.
13. The run never passes if my program had crashed by the end of the script, or if one of my orders was never written to it.
14. My program is never killed without first getting SIGTERM and its 5 s.
15. One interrupt never costs me a report that I'm reading.

## Other rules
- Unlocked memory fails the run. If a critical thread is missing too, the run is inconclusive, since the wrong process may have been watched. A critical fault that was seen fails it even then, and the report gives both.
- A thread that no sample showed changes no verdict.
- A critical thread may sleep through a maneuver, unless it's bound in it. It's bound if its first critical name has an `active` line, and the maneuver has no `idle` line for that name.
- `threads` counts the threads that have the name and haven't ended, stopped ones included. Too few weigh as a missing thread does. An N that doesn't fit in 63 bits is refused.
- Two samples are as far apart as the end of one is from the start of the other, and those are the two times in a stall's reason. A stall weighs as a vanished thread does, and each thread's first gets one reason. A thread that's ready to run but gets no processor can stall too.
- After a maneuver's last step a sample is taken, and a bound thread has to be seen to run after that one. A thread that's named during the extra time is waited for too. One that's started during it only has to have run at all, so that a stream of new threads can't keep a maneuver going for ever.
- If it can't be read whether a bound thread ran, that thread gets one reason and isn't waited for while that lasts. It weighs as unreadable memory does: the run can't pass, but unlocked memory still fails it.
- In the table of work, a thread that ends keeps what its last sample showed, and has no row in later maneuvers. A figure is `?` if any sample that it rests on couldn't be read. The gap counts in an `idle` maneuver too.
- Memory that's locked only once touched (MCL_ONFAULT) is locked enough. The report gives its size apart.
- The rare false failure from a skipped listing, which README.md describes, is accepted.
- A thread is critical from the first sample, at or after the end of warmup, in which it has a critical name. It stays so if it's renamed. A new thread inherits its creator's name, so one that a critical thread starts may be critical too.
- A name of just 15 bytes clashes with a longer one that begins with it, as two long ones may. The same name may be given twice. Two maneuvers can't share a name, and each needs a step.
- Once a thread is critical, all its faults since warmup ended are late, whatever it was called then. They're reported under its first critical name, in time order among the other late faults, and count in no total of other threads' faults. Minor faults count as major ones do.
- A critical thread has vanished even if another takes its name, or if it had just ended when it was first seen to be critical. One that ended during warmup hasn't. The script goes on after a fault, or a vanished, stopped or stalled thread, and stops if the process ends or a step fails.
- A thread has ended as soon as it has taken a fatal signal or been sent SIGKILL, as all are when one crashes. So a program has ended while it's still dumping core.
- A thread is stopped if a signal has stopped it or a debugger holds it, and not if it only sleeps or blocks. A stop counts if a sample at or after the end of warmup shows it, and the thread is critical by then, even if it's continued later. It weighs as a vanished thread does. The reasons have one line for each such thread, for the first sample that showed it.
- Regions with no access, and those that Linux won't lock, such as devices and the vDSO, needn't be locked.
- If memory can't be read, faults are still watched.
- An `await` takes the lines that came after the previous `await`'s line, after the latest `send` or `shell` step began, and in a maneuver, after the sample that ends warmup. Of a line that was under way by then, only the rest counts. Lines are kept from one maneuver to the next. If its limit runs out during a sample, it also takes what came by the end of that sample.
- A `send` fails if its line can't be written, because the program has closed its input.
- A `send` doesn't wait for room in the program's input, so its line may be written during a later maneuver. The script ends with its last maneuver's extra time, and nothing is written after that. If lines are left, the reason gives the first and their number, unless the script had stopped for another reason.
- A `shell` step has no time limit and no input, and whatever it leaves running is killed. What the program leaves running gets SIGTERM and 5 s first.
- The script doesn't wait for whoever reads the checker's standard error. Output that would put that reader over 16 MiB behind is left out, and a last line says how much. The report waits for the rest to be read, unless the checker is interrupted.
- `--join` joins an entry to the same thread's previous one, if that's in the same maneuver and ended no more than DURATION before it starts. So a chain ends with its maneuver. It compares the times as they were measured, and not as the report rounds them. A thread that takes over another's name or id is a separate thread.
- Each fault shows its five nearest memory changes. A chain has those that are near any of its entries, each once, and shows the five nearest to its first. One that only falls between two of its entries isn't among them. Pages that enter or leave RAM count as a change. So does mapping another file, or another part of one, at the same addresses, but a new name for the same memory doesn't. Changes during warmup aren't kept.
- SIGINT, SIGTERM or SIGHUP stops the script. The checker takes a last sample, prints the report, and ends by that signal. It waits for the report's reader as long as that keeps its end open, since a pager may pause for any time. A later SIGINT ends it at once, unless it comes within 200 ms of the first signal. A later SIGTERM or SIGHUP doesn't.
