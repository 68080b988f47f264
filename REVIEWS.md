# Reviews

## 2027-01-07, at 6102ed8
Tried on the built program, against real processes:
- `--join` across maneuvers, and zero, negative and huge durations.
- Odd thread names and arguments, and scripts with a BOM or CR LF, through a link and through a pipe.
- Programs that fork, exec, crash, spin, starve under SCHED_FIFO, close their output or ignore SIGTERM.
- `shell` steps that leave processes behind, full and closed outputs, `nohup`, and interrupted runs.
- 5,000 threads, 60,000 mappings, 20,000 maneuvers, and leaks of up to 8 minutes.

### Bugs
**1. A program that has crashed passes, if it's still dumping core when the script ends.** With `ulimit -c unlimited`, and cores going to a file, run `nofaults --script course run ./crash`:

    critical steering
    warmup
    await 20s ready
    maneuver brake
    send brake
    wait 300ms

```c
// cc -pthread -o crash crash.c
#define _GNU_SOURCE
#include <pthread.h>
#include <stdio.h>
#include <stdlib.h>
#include <sys/mman.h>
#include <unistd.h>
void *steer(void *x) { for (;;) usleep(1000); }
int main(void) {
  pthread_t t;
  if (mlockall(MCL_CURRENT | MCL_FUTURE) || !malloc(1 << 30)) return 1;
  pthread_create(&t, 0, steer, 0);
  pthread_setname_np(t, "steering");
  usleep(50000), puts("ready"), fflush(stdout);
  getchar();
  abort();
}
```

- Right answer: INCONCLUSIVE, exit 3, which is what it gives with `ulimit -c 0`. The program aborts as the maneuver begins, and steering never runs again. SPEC.md and rule 3 don't let a run pass once a critical thread has vanished, and README.md says that the program has to outlive the script.
- What it did: PASS, exit 0, in 3 runs of 3. Nothing in the report mentions the crash, and steering is listed under "Critical threads at the end".
- It also passes if steering itself dies of SIGSEGV, and with 256 MiB locked and `wait 100ms`. If another maneuver follows, steering is said to have vanished about a second late, during that later maneuver. An `active` line keeps the run from passing, but calls the crash a stall.

**2. Interrupting a long run can lose its whole report.** Run `nofaults --script soak --interval 1ms run ./wheels`, and send it one SIGINT after 8 minutes:

    critical wheel
    warmup
    wait 500ms
    maneuver soak
    wait 1h

```c
// cc -pthread -o wheels wheels.c
#define _GNU_SOURCE
#include <pthread.h>
#include <stdlib.h>
#include <sys/mman.h>
#include <unistd.h>
void *wheel(void *x) {
  for (;;) {
    size_t size = 4096 * (1 + rand() % 4);
    void *buffer = mmap(0, size, PROT_READ | PROT_WRITE, MAP_PRIVATE | MAP_ANONYMOUS, -1, 0);
    usleep(1000), munmap(buffer, size), usleep(1000);
  }
}
int main(void) {
  pthread_t t;
  pthread_attr_t small;
  mlockall(MCL_CURRENT | MCL_FUTURE);
  pthread_attr_init(&small), pthread_attr_setstacksize(&small, 65536);
  for (int i = 0; i < 16; i++) pthread_create(&t, &small, wheel, 0), pthread_setname_np(t, "wheel");
  pause();
}
```

- Right answer: a FAIL report, and then an end by the signal. NOTES.md says that the checker "takes a last sample, prints the report, and ends by that signal".
- What it did: after 30 s it printed "stopped: the grace period after a signal ran out" on standard error, and exited with 130. Standard output, which was a file, was empty, without even the verdict.
- With `--nearby 2s`, 2 minutes before the SIGINT are enough. With `--join 1s` as well, the report came in under 2 s.

**3. A wider `--nearby` makes the report take minutes.** Take the same program and script with `wait 120s`, and run it to its end with `--interval 1ms --nearby 2s`.
- Right answer: the report in seconds. With the default `--nearby` it takes 19 s, for 785,000 entries, and each entry shows just five changes either way.
- What it did: the report came 250 s after the script ended, for 651,000 entries.

### For the owner to decide
README.md or NOTES.md names the first four. Each was seen.
- **A chain ends with its maneuver,** though the `--join` ticket lets it be any length. A leak through two maneuvers gets two entries. This is the open question in NOTES.md.
- **A hang on the script's last order can pass, even with `active`.** A 1 ms loop was told to hang by the last `send`, and `await 1s done` ended the script. It passed 7 times of 7. A last `wait` that's well over the limit gives a stall time to show.
- **A critical thread that lives between two samples passes.** One that took the name after warmup, faulted and ended within about 1 ms passed 5 times of 5.
- **Memory that's locked only once touched passes** `lock all`, though any page that the script didn't reach can still fault on the road.
- **`await` doesn't see standard error,** or a prompt with no newline. The report says that the program "didn't print" text that's there on the screen. README.md doesn't say which stream counts.
- **A `send` that's never read counts as done.** A program that keeps its input open and never reads it passes `send` and `wait`, without having made the maneuver.
