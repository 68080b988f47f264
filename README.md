# nofaults

nofaults checks on a test bench that a Linux control program locks its memory, and stops taking page faults once its warmup is over. A page fault happens when a program touches memory that the kernel hasn't yet made ready, and it can delay a loop such as a wheelchair's steering.

You write a script that names the *critical* threads, which mustn't fault, and lists a warmup and some maneuvers. The checker plays that script, and takes a *sample* about every 10 ms, by reading each thread's fault counters and the process's mappings from /proc. A critical thread's fault after warmup is a *late fault*, and one is enough to fail the run. The report ties each to its maneuver, and to the memory changes seen near it.

A thread that hangs takes no faults either, so a script can also give a critical thread a time limit. Such a thread is *bound*, and it has *stalled* if it's seen to go longer than that without running. A run with a stall can't pass.

## Try it
demo/chair.c stands in for a control program. It locks its memory, starts a thread named "steering", and then obeys each line of its input. This is its script, demo/course.txt:

    # The logger's faults are harmless, but the steering thread allocates when it plans a route.
    critical steering

    warmup
      await 5s ready
      send turn
      await 1s done

    maneuver cruise
      send log
      wait 300ms

    maneuver hard left
      send turn
      wait 300ms

    maneuver doorway
      send plan route
      wait 300ms

Run these commands from the project's top folder. They need Stet, a C compiler and the right to lock about 3 MiB of memory.

    stet release -o out/nofaults
    cc -pthread -o out/chair demo/chair.c
    out/nofaults --script demo/course.txt run out/chair

The steering thread allocates in the last maneuver, so the run fails, and the checker exits with 1. The report has this in it, with other times, ids and addresses:

    FAIL
      Critical threads took 16 page faults after warmup.

    Work of critical threads
      maneuver   thread                   sleeps  processor  longest gap
      cruise     steering (thread 13378)       0    0.000 s      0.300 s
      hard left  steering (thread 13378)       1    0.000 s      0.289 s
      doorway    steering (thread 13378)       1    0.000 s      0.290 s

    Late faults in critical threads
      0.601-0.612 s, during "doorway": steering (thread 13378) took 16 minor, 0 major
        nearby, 0.601-0.612 s: mapped 64 KiB at 7f1b5ab43000-7f1b5ab53000 [anonymous], rw-p, locked

    Faults in other threads, which never fail the run
      maneuver  thread                minor  major
      cruise    chair (thread 13377)     16      0

Times count from the end of warmup. Sleeps are the times that a thread gave up the processor by itself, which is a loop's number of cycles. The gap is the longest time in that maneuver for which it was seen not to run, and `?` stands for what couldn't be read. The report also lists the maneuvers, how much memory was locked, the regions that weren't, and every memory change that was seen.

## Running it
`nofaults --script FILE run PROGRAM [ARGUMENT...]` starts the program, and stops it after the script, with SIGTERM and then SIGKILL 5 s later. It's stopped that way however the run ends, even if the checker is killed, though its input and standard output are closed in that case. What it prints goes to standard error. `nofaults --script FILE attach PID` watches a process that's already running, and leaves it running.

The report goes to standard output. Its first line is the verdict, which the exit code also gives.

| Exit code | Result | When |
|-|-|-|
| 0 | PASS | The script finished, memory was locked, and no critical thread faulted, stalled or was seen stopped |
| 1 | FAIL | A critical thread faulted after warmup, or memory wasn't locked |
| 3 | INCONCLUSIVE | A critical thread was missing, vanished, stalled or was stopped, the script didn't finish, or memory or a bound thread's processor time couldn't be read |
| 2 | none | A bad option or script, a program that won't start, or a report that can't be written |

A critical fault always fails the run. Unlocked memory does so only if the script finished with all its critical threads, and none of them stalled or was seen stopped.

Options go before the program. `--interval` is the pause between samples, 10ms by default. `--nearby` is how near a fault a memory change has to be, 100ms by default.

Ctrl-C, SIGTERM or SIGHUP stops the script early. The checker still prints the whole report, however long that takes, and then ends by that signal. Press Ctrl-C again to cut it short.

Under "Late faults in critical threads", a thread gets an *entry* for each sample in which it had faulted. `--join DURATION` shows a steady leak as one entry, called a *chain*. An entry is joined to the same thread's previous one if it starts no more than DURATION after that one ends, in the same maneuver. With `--join 0s`, only entries that meet or overlap are joined. The chain stands where its first entry stood, with its counts added up:

    0.511-5.523 s, during "leak": steering (thread 21427) took 1274 minor, 0 major, in 462 samples

Its memory changes are those near any of its entries, and the five nearest to its first are shown. A leak that goes on into the next maneuver gets a new entry there, so that each fault stays under its own maneuver. The rest of the report and the exit code don't change.

## The script
Each line of a script is one of these, or a comment that begins with `#`. The settings come first, then `warmup` and its steps, and then each maneuver and its steps.

| Line | Meaning |
|-|-|
| `critical NAME` | Every thread with this name is critical. One that takes the name after warmup answers for all its faults since warmup ended. Name threads with `pthread_setname_np`, or `prctl` for a name of over 15 bytes. Linux keeps only that many, so a longer NAME matches the threads whose name is exactly its first 15 bytes. Other lines and the report spell it in full. Two different names can't have the same first 15 bytes |
| `threads 2 NAME` | At least that many running threads have to have this critical name at the end of warmup. Fewer count as a missing thread does |
| `active 50ms NAME` | Every thread whose first critical name is this one is bound. It has stalled if two samples more than that far apart show that it got no processor time between them. Time in warmup, before it was critical, or in a maneuver that excuses it doesn't count. The limit has to be at least twice `--interval` |
| `lock all` | Every region that can be used and locked has to be locked, as `mlockall` does. This is the default |
| `lock some` | One locked region is enough, and the others are only listed |
| `warmup` | Faults don't count until its steps are over. It may have none |
| `maneuver NAME` | Begins a maneuver. It lasts until its steps are over, and then until each thread that's bound in it has been seen to run again, has ended or has stalled. Faults in that extra time are its own |
| `idle NAME` | Excuses those threads from `active` for this maneuver, as when the chair is parked. It comes before the first step. Their faults, stops and ends still count |
| `wait 300ms` | Lets that time pass |
| `send TEXT` | Writes a line to the program's input. It needs `run`, and can't be a section's last step. If the program is behind, the line waits its turn while the script goes on, and the script hasn't finished unless every line is wholly written by its end |
| `await 5s TEXT` | Waits that long at most for the program to print a line with TEXT in it. In a maneuver, it never takes what was printed during warmup. It needs `run`, and the program has to flush its output |
| `shell COMMAND` | Runs a command to its end, as one that drives the rig. It has to exit with 0 |

## Limits

### A bad run can pass
- A program that hangs takes no faults, so use `active` to show that its threads ran, and `await` to show that it obeyed.
- A thread that spins counts as running, and so does one that wakes and does nothing useful. Look at its sleeps in the report.
- A stall can be missed if it's shorter than the limit, plus two intervals, plus the time that four samples take. With `active 50ms` and the default interval, that's a little over 70 ms, and more if the checker itself is held up. Only the time from one sample's end to another's start counts, so late samples never make a stall.
- A hang at a maneuver's last step is seen if the thread no longer runs once that step is over. If it runs once more, and hangs just as the script ends, the run passes.
- A line that was written to the program's input counts as sent, even if it's never read. A pipe usually holds 64 KiB, so end with an `await` to show that the last order was obeyed.
- A thread that comes and goes between two samples isn't seen, and nor is a stop that does, or a mapping that isn't locked. A thread's last faults before it ends go with it.
- Threads whose names have the same first 15 bytes can't be told apart. So `critical steering wheel left` also watches a thread named "steering wheel right", counts it for `threads`, and reports it as "steering wheel left".
- At the end of warmup, and before a `send` or a `shell` step, up to 1 MiB of unread output is kept from answering an `await`. That's all that a pipe can hold, unless the program uses privileges or a raised fs.pipe-max-size to enlarge it further.

### A good run may not pass
- Rarely, a good run can fail. Linux can skip a thread in a listing while others exit. If both listings at the end of warmup skip a thread that no earlier sample showed, it's taken for a new one, and its warmup's faults fail the run if it's ever critical.
- Secret memory (`memfd_secret`) that's mapped before `mlockall` can fail `lock all`, since `mlockall` skips it. Call `mlockall` before mapping it.
- `await` sees only whole lines on standard output. It doesn't see standard error, or a prompt with no newline.
- A `shell` step can't use the terminal, so it can't ask for a password or wait for a key.
- A critical thread that's stopped by a signal or held by a debugger, in any sample from the end of warmup on, keeps the run from passing. So may running under strace.
- The program has to outlive the script.
- The checker watches one process, so a wrapper script has to `exec` the program. Any of its threads may do that during warmup.
- Processor time comes from /proc/PID/task/TID/schedstat, which needs a kernel with CONFIG_SCHED_INFO. Without it the report shows `?`, and a run with a bound thread can't pass.
- Reading a process's mappings takes the right to trace it. Run the checker as root if the program is another user's, or gets CAP_IPC_LOCK from its file.

### The report can mislead
- The kernel counts every fault, so a longer interval blurs only when one happened. A sample is also taken between each two maneuvers, which keeps each fault under its own.
- A change near a fault is a lead, and isn't proof of its cause. A mapping that comes and goes between two samples isn't seen, and nor is anonymous memory that's mapped again at the same addresses. Pages that enter or leave RAM aren't seen in a sample in which their region's bounds moved.
- A program that has crashed counts as ended, even while it's still dumping core. Writing the core can fault on memory that isn't locked in RAM, and Linux counts that against the thread that crashed. If that's a critical thread, and a sample shows those faults, the run fails where it would have been inconclusive.
- If a thread that isn't the main one calls `exec` after warmup, Linux gives it the main thread's id, and its faults may be taken for the main thread's.
- A critical main thread's longest gap goes on growing after it has ended, until that maneuver is over.

### Watching has a cost
- Reading the mappings briefly delays the program's own `mmap` calls. A sample took under 1 ms for the demo, and about 35 ms for 1,000 threads and 4 GiB of locked memory. Reading a critical thread's work adds about 0.02 ms, so a sample takes twice as long if all 1,000 are critical.
- The program and the `shell` steps write straight to the checker's standard error, so they wait if they print there while nothing reads it.
- Under `run`, a core dump that takes over about 6 s is cut short by the SIGKILL.
- Any thread may become critical, so the checker keeps the time of every thread's faults. At the default interval, that takes about 45 MB an hour if one thread faults all the time, and 15 MB for each further one. The table of work takes about 0.8 KB for each row. Memory changes are kept too. With 16 critical threads that each map memory every 2 ms, and `--interval 1ms`, the checker grew to 110 MB in two minutes, and to 420 MB while it wrote a report of 540 MB.

## What's proved
These rules hold for any samples that the checker is given. That the samples show what really happened is only tested.

**The verdict** follows from a run's samples, and from whether its script finished, as the table of exit codes says. src/rules.stet has the exact rule. src/promises.stet checks that rule in turn, if no sample lists a thread twice and the clock never goes back:
- If a thread is seen with a critical name, at or after the end of warmup, any fault that it takes after warmup fails the run. The fault may come before the name or after it, whatever the thread is called then, so long as each sample in between shows the thread. If a sample shows it gone or stopped once it's critical, the run doesn't pass.
- Faults that the sample at the end of warmup shows never fail a run, and nor do those of threads that never have a critical name.
- A run doesn't pass with fewer running threads at the end of warmup than a `threads` line asks for.
- A run doesn't pass if a bound thread's processor time stays the same from one sample to another more than its limit later, unless an `idle` line excuses some of that time. Nor does it pass if a thread's processor time couldn't be read while it was bound.
- A run doesn't pass if a bound thread got no processor time from the first sample after a maneuver's last step to that maneuver's end. For a thread that's first named after that sample, this is only tested.
- A thread is never said to have stalled if it ran between every two samples that are more than its limit apart. If it has had several names with `active` lines, it has to keep to each limit.
- With no `threads` or `active` line, nothing is held against a thread's number or its work, and no maneuver has to wait.
- A good run passes: the script finished, memory was always seen to be locked, and no critical thread faulted, ended or was seen stopped. The critical threads have to be there from the end of warmup, as many as each `threads` line asks for. Those with an `active` line have to be readable and keep to it all the time. That `idle` lets a parked thread pass is only tested.

**What's recorded** at each sample:
- Each thread that faulted gets one entry, with its own id, just its new faults, and the maneuver under way. A new thread's faults all count. They're also added to its own total for that maneuver. No other thread gets an entry, and none is forgotten.
- The late faults are exactly the entries of the threads that have been critical, each once, in the order of their samples, and under the thread's first critical name. The other threads' faults are exactly the remaining threads' totals.
- A critical name is missing exactly when no running thread has it at the end of warmup. A critical thread that ends is recorded as vanished, once, and no other thread is.
- A thread is recorded as stopped just once, for the first sample that shows it both critical and stopped.
- A thread's first stall is recorded once, under the maneuver of the sample that shows it.
- Memory counts as locked exactly when every sample could read it and met the `lock` line. Memory that couldn't be read is never taken for unlocked.
- The memory changes include every address that's mapped now and wasn't in the last readable sample, and there are none if nothing differs. What else the changes say is only tested.
- If the clock never goes back, the changes that are found for an entry are exactly those within `--nearby` of it. For a chain, they're those near any of its entries, each once. Choosing the five to show is only tested.

**Joining late faults:**
- For each thread and maneuver, the chains' counts add up to the entries' counts. So no fault is lost, or moved to another thread or maneuver.
- A thread's chains have just its own entries' times, each once and in order. A chain's time runs from the start of its first entry to the end of its last, and none of them starts more than DURATION after the one before it ends. The thread's next chain is in another maneuver, or starts more than DURATION later.
- With no DURATION, each entry stands alone, unchanged and in its place.
- A chain's name, its place among other threads' chains, and how a thread's counts in a maneuver are shared among its chains are only tested.

**Playing the script:**
- A script that's accepted names a critical thread and has a maneuver, and no two maneuvers share a name. No two of its critical names have the same first 15 bytes.
- Faults begin to count after the warmup's last step. Each sample after that is recorded as it was taken, under the maneuver that's under way, and judged by the script's own names, counts, limits and lock rule.
- A run only counts as finished if as many steps were performed as the script has, none of them failed, and no maneuver ended too soon. Each has to go on after its last step until every thread that's bound in it has been seen to run, has ended or stalled, or can't be read. After the last one, no `send` line may still be queued. That a line stays queued until it's wholly written, that a maneuver goes on no longer, what a step does, and when samples are taken, are only tested.
- The report is made from that run, and the exit code that's chosen for it is its verdict's, with `--join` or without it.

## What's only tested
The proofs stop at the samples, and at the report's text. So these are only tested:
- Reading and parsing /proc, including which critical name a thread has, which regions are locked and which threads have ended, are stopped or have run, reads that fail or that race with a thread's exit, and that a sample lists each thread once.
- The rest of parsing the script, the options, starting and stopping programs, writing their input, passing on their output, which lines answer an `await`, signals, and exit code 2.
- The report's text, including the verdict that it prints and the figures in its table of work, and that it uses the `--nearby` and `--join` that were given. One test plays generated starts, faults, renames, stops and exits against the whole program, and compares its late faults, stops, totals and exit code with a model of the kernel. Another compares its stalls, extra time and table of work with a model that tries every pair of samples. A third compares the late faults, joined or not, with a model that tries every change against every entry, and checks that joining changes no other section.

Each module's tests are beside it in src/, and those in src/scenes/ run the whole program on a simulated machine. The scripts in test/ try the built program against the real kernel:

| Script | What it tries |
|-|-|
| chair.sh, locks.sh | Faults and locks |
| loops.sh | Processor time and stalls |
| leak.sh | `--join` on a leak |
| names.sh | Names that are cut short |
| crash.sh, launch.sh | A core dump, and an `exec` from a thread |
| orders.sh | A program that's behind on its input |
| run.sh, cutoffs.sh | Starting, stopping and talking to programs, and scripts that stop early |
| unread_stderr.sh | A standard error that nobody reads |

`stet prove` proves the claims, and `stet test --scripts` runs all those tests. Most of the scripts need a C compiler and the right to lock memory, and are skipped without them. slow/soak.sh interrupts a long run, and has to be run by hand.

Overflow and indexes are checked at run time wherever the compiler couldn't rule them out. A failed check ends the checker with 101, and so never with a pass.
