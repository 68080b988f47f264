# nofaults

Checks on a test bench that a Linux control program locks its memory, and stops taking page faults once its warmup is over. It plays a script of maneuvers, and reads each thread's fault counters and the process's mappings from /proc. The report ties each late fault to its maneuver, and to the memory changes seen near it.

## Try it

    stet release -o out/nofaults
    cc -pthread -o out/chair demo/chair.c
    out/nofaults --script demo/course.txt run out/chair

The demo's steering thread allocates in one maneuver, so the run fails. The report has this in it, with other ids and addresses:

    FAIL
      Critical threads took 16 page faults after warmup.

    Late faults in critical threads
      0.601-0.612 s, during "doorway": steering (thread 13378) took 16 minor, 0 major
        nearby, 0.601-0.612 s: mapped 64 KiB at 7f1b5ab43000-7f1b5ab53000 [anonymous], rw-p, locked

    Faults in other threads, which never fail the run
      maneuver  thread                minor  major
      cruise    chair (thread 13377)     16      0

Times count from the end of warmup. The report also lists the maneuvers, how much memory was locked, the regions that weren't, and every memory change that was seen.

## Running it
`nofaults --script FILE run PROGRAM [ARGUMENT...]` starts the program, and stops it after the script. What it prints goes to standard error. `nofaults --script FILE attach PID` watches a process that's already running, and leaves it running.

Options go before the program. `--interval` is the pause between samples, 10ms by default. `--nearby` is how near a fault a memory change has to be, 100ms by default.

| Exit code | Result | When |
|-|-|-|
| 0 | PASS | The script finished, memory was locked, and no critical thread faulted |
| 1 | FAIL | A critical thread faulted after warmup, or memory wasn't locked |
| 3 | INCONCLUSIVE | A critical thread was missing or vanished, the script didn't finish, or memory couldn't be read |
| 2 | none | A bad option or script, a program that won't start, or a report that can't be written |

A critical fault always fails the run. Unlocked memory does so only if the script finished with all its critical threads.

## The script
Each line is one of these, or a comment that begins with `#`. The settings come first, then `warmup` and its steps, and then each maneuver and its steps. demo/course.txt is an example.

| Line | Meaning |
|-|-|
| `critical NAME` | Every thread with this name is critical. Name threads with `pthread_setname_np` |
| `lock all` | Every region that can be used and locked has to be locked, as `mlockall` does. This is the default |
| `lock some` | One locked region is enough, and the others are only listed |
| `warmup` | Faults don't count until its steps are over. It may have none |
| `maneuver NAME` | Begins a maneuver, which lasts until its steps are over |
| `wait 300ms` | Lets that time pass |
| `send TEXT` | Writes a line to the program's input. It needs `run`, and can't be a section's last step |
| `await 5s TEXT` | Waits that long at most for the program to print a line with TEXT in it. It needs `run`, and the program has to flush its output |
| `shell COMMAND` | Runs a command to its end, as one that drives the rig. It has to exit with 0 |

## What it can and can't see
- The kernel counts every fault, so a longer interval blurs only when one happened. The exception is a thread's last faults before it ends, which go with it. A sample is also taken between each two maneuvers.
- A mapping that comes and goes between two samples isn't seen, and nor is a thread that does. A change near a fault is a lead, and isn't proof of its cause.
- A program that hangs takes no faults, so use `await` to show that it obeyed. It also has to outlive the script.
- It watches one process, so a wrapper script has to `exec` the program.
- Reading a process's mappings takes the right to trace it. Run the checker as root if the program is another user's, or gets CAP_IPC_LOCK from its file.
- Reading them also briefly delays the program's own `mmap` calls. A sample took under 1 ms for the demo, and about 35 ms for 1,000 threads and 4 GiB of locked memory.

## What's proved
These hold for any samples that the checker is given.
- If a thread was critical in one sample and its counters are higher in the next, a late fault is recorded, with that sample's maneuver. It's never forgotten, and a run that has one fails.
- A late fault is recorded only for a sample in which some thread has or had a critical name, and is new or has changed counters. So the warmup's faults and other threads' aren't taken for one.
- A critical name that no running thread has at the end of warmup is recorded as missing, and a critical thread that stops running as vanished.
- Memory is recorded as sound exactly when every sample could be read and met the script's lock rule.
- A run passes exactly when its script finished, nothing was recorded as a late fault, missing or vanished, and its memory was sound. Only a late fault or unlocked memory fails it.

The rest is only tested: reading and parsing /proc, parsing and playing the script, handing samples to those rules, the number of faults and the thread that's named for them, a new critical thread's first faults, the memory changes and which are nearby, and the report's text. test/chair.sh tries the built program against the kernel's real faults and locks, and needs a C compiler.
