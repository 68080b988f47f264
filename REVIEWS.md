# Reviews

## 2027-01-07, at 6102ed8
Tried on the built program, against real processes:
- `--join` across maneuvers, and zero, negative and huge durations.
- Odd thread names and arguments, and scripts with a BOM or CR LF, through a link and through a pipe.
- Programs that fork, exec, crash, spin, starve under SCHED_FIFO, close their output or ignore SIGTERM.
- `shell` steps that leave processes behind, full and closed outputs, `nohup`, and interrupted runs.
- 5,000 threads, 60,000 mappings, 20,000 maneuvers, and leaks of up to 8 minutes.

### Bugs
**1. A program that has crashed passes, if it's still dumping core when the script ends.** With `ulimit -c unlimited`, and cores going to a file, run `nofaults --script course run ./crash`:

    critical steering
    warmup
    await 20s ready
    maneuver brake
    send brake
    wait 300ms

```c
// cc -pthread -o crash crash.c
#define _GNU_SOURCE
#include <pthread.h>
#include <stdio.h>
#include <stdlib.h>
#include <sys/mman.h>
#include <unistd.h>
void *steer(void *x) { for (;;) usleep(1000); }
int main(void) {
  pthread_t t;
  if (mlockall(MCL_CURRENT | MCL_FUTURE) || !malloc(1 << 30)) return 1;
  pthread_create(&t, 0, steer, 0);
  pthread_setname_np(t, "steering");
  usleep(50000), puts("ready"), fflush(stdout);
  getchar();
  abort();
}
```

- Right answer: INCONCLUSIVE, exit 3, which is what it gives with `ulimit -c 0`. The program aborts as the maneuver begins, and steering never runs again. SPEC.md and rule 3 don't let a run pass once a critical thread has vanished, and README.md says that the program has to outlive the script.
- What it did: PASS, exit 0, in 3 runs of 3. Nothing in the report mentions the crash, and steering is listed under "Critical threads at the end".
- It also passes if steering itself dies of SIGSEGV, and with 256 MiB locked and `wait 100ms`. If another maneuver follows, steering is said to have vanished about a second late, during that later maneuver. An `active` line keeps the run from passing, but calls the crash a stall.

**2. Interrupting a long run can lose its whole report.** Run `nofaults --script soak --interval 1ms run ./wheels`, and send it one SIGINT after 8 minutes:

    critical wheel
    warmup
    wait 500ms
    maneuver soak
    wait 1h

```c
// cc -pthread -o wheels wheels.c
#define _GNU_SOURCE
#include <pthread.h>
#include <stdlib.h>
#include <sys/mman.h>
#include <unistd.h>
void *wheel(void *x) {
  for (;;) {
    size_t size = 4096 * (1 + rand() % 4);
    void *buffer = mmap(0, size, PROT_READ | PROT_WRITE, MAP_PRIVATE | MAP_ANONYMOUS, -1, 0);
    usleep(1000), munmap(buffer, size), usleep(1000);
  }
}
int main(void) {
  pthread_t t;
  pthread_attr_t small;
  mlockall(MCL_CURRENT | MCL_FUTURE);
  pthread_attr_init(&small), pthread_attr_setstacksize(&small, 65536);
  for (int i = 0; i < 16; i++) pthread_create(&t, &small, wheel, 0), pthread_setname_np(t, "wheel");
  pause();
}
```

- Right answer: a FAIL report, and then an end by the signal. NOTES.md says that the checker "takes a last sample, prints the report, and ends by that signal".
- What it did: after 30 s it printed "stopped: the grace period after a signal ran out" on standard error, and exited with 130. Standard output, which was a file, was empty, without even the verdict.
- With `--nearby 2s`, 2 minutes before the SIGINT are enough. With `--join 1s` as well, the report came in under 2 s.

**3. A wider `--nearby` makes the report take minutes.** Take the same program and script with `wait 120s`, and run it to its end with `--interval 1ms --nearby 2s`.
- Right answer: the report in seconds. With the default `--nearby` it takes 19 s, for 785,000 entries, and each entry shows just five changes either way.
- What it did: the report came 250 s after the script ended, for 651,000 entries.

### For the owner to decide
README.md or NOTES.md names the first four. Each was seen.
- **A chain ends with its maneuver,** though the `--join` ticket lets it be any length. A leak through two maneuvers gets two entries. This is the open question in NOTES.md.
- **A hang on the script's last order can pass, even with `active`.** A 1 ms loop was told to hang by the last `send`, and `await 1s done` ended the script. It passed 7 times of 7. A last `wait` that's well over the limit gives a stall time to show.
- **A critical thread that lives between two samples passes.** One that took the name after warmup, faulted and ended within about 1 ms passed 5 times of 5.
- **Memory that's locked only once touched passes** `lock all`, though any page that the script didn't reach can still fault on the road.
- **`await` doesn't see standard error,** or a prompt with no newline. The report says that the program "didn't print" text that's there on the screen. README.md doesn't say which stream counts.
- **A `send` that's never read counts as done.** A program that keeps its input open and never reads it passes `send` and `wait`, without having made the maneuver.

## 2027-01-07, at 347a884
The code is as it was at 6102ed8, so this review looked where that one didn't. Tried on the built program, on Linux 7.3:
- Other threads that call `realloc`, `mremap`, `mprotect`, `dlopen`, `mlock`, `sbrk` or `system`, or start threads, as fast as they can. All passed, as they should.
- Mappings from io_uring, AIO, perf, hugetlb, System V and `memfd_secret`, a 32 TiB reservation, and a file with a newline in its name.
- A terminal, with Ctrl-C, Ctrl-S and steps that prompt. Standard error as a socket, and as the report's own file.
- 200,000 `send` steps, 5,000 `shell` steps, a program that reads slowly, and SIGINT between steps.
- Wrappers that `exec` from a thread, a main thread that ends first, thread names that Linux has cut short, and the environment that the program gets.
- Whether the scheduler's counts drift apart under load. They didn't, but this kernel runs with `preempt=none`.

### Bugs
**1. A program that's behind on its input is killed with no SIGTERM, and passes without being sent its last orders.** Replay a joystick trace to a program that takes one line every millisecond:

```sh
{
  printf 'critical drive\nwarmup\nawait 5s ready\nsend hello\nwait 50ms\nmaneuver replay\n'
  seq -f 'send joystick x=0.25 y=0.75 n=%g' 5000
  printf 'send plan route\nwait 1s\n'
} > replay
nofaults --script replay run ./drive
```

```c
// cc -o drive drive.c
#include <signal.h>
#include <stdio.h>
#include <stdlib.h>
#include <sys/mman.h>
#include <unistd.h>
void park(int signal) { write(2, "brakes on\n", 10), _exit(0); }
int main(void) {
  char line[80];
  signal(SIGTERM, park);
  mlockall(MCL_CURRENT | MCL_FUTURE);
  puts("ready"), fflush(stdout);
  while (fgets(line, sizeof line, stdin)) {
    if (line[0] == 'p') *(volatile char *)malloc(1 << 20) = 1;
    usleep(1000);
  }
}
```

- Right answer: "brakes on" is printed, since NOTES.md says that "the program gets SIGTERM, and SIGKILL 5 s later". And the run doesn't pass. The orders come to 149 KB, of which the program reads about 30 KB and its pipe holds 64 KiB, so over a third were never written. README.md says that `send` writes its line, and rule 3 doesn't let an unfinished script pass.
- What it did: PASS, exit 0, in 3 runs of 3. The program was ended without its handler running, so a real one would have had no chance to stop its motors. Nothing was said of that, or of the orders.
- With `wait 1h` and a SIGINT after 1 s, the handler doesn't run either.
- With 500 lines, or with `wait 7s`, the handler runs, and the run fails for the faults of "plan route".
- The last review's "`send` that's never read" is about a line that the program was given. These lines never left the checker.

**2. A program that has locked all that it can fails, if it has secret memory.** Run it with `critical secret`, `warmup`, `await 5s ready`, `wait 50ms`, `maneuver m` and `wait 100ms`:

```c
// cc -o secret secret.c
#include <stdio.h>
#include <sys/mman.h>
#include <sys/syscall.h>
#include <unistd.h>
int main(void) {
  int fd = syscall(SYS_memfd_secret, 0);
  if (fd < 0 || ftruncate(fd, 4096)) return 1;
  char *key = mmap(0, 4096, PROT_READ | PROT_WRITE, MAP_SHARED, fd, 0);
  *key = 1;
  if (mlockall(MCL_CURRENT | MCL_FUTURE)) return 1;
  puts("ready"), fflush(stdout);
  pause();
}
```

- Right answer: PASS. NOTES.md says that regions "that Linux won't lock" needn't be locked. `mlockall` succeeds but skips this one, `mlock` refuses it, and Linux never swaps secret memory out.
- What it did: FAIL, exit 1, in 3 runs of 3, with "4 KiB at … /secretmem (deleted), rw-s" listed as not locked. It passes if `mlockall` is also called before the `mmap`. Other kernels may differ.

**3. A running program is sometimes said to have ended, if its wrapper calls `exec` from a thread during warmup.** Run `nofaults --script course run ./launch out/chair` many times, with `critical steering`, `warmup`, `await 5s ready`, `maneuver m` and `wait 10ms`:

```c
// cc -pthread -o launch launch.c
#include <pthread.h>
#include <unistd.h>
void *idle(void *x) { for (;;) pause(); }
void *go(void *argv) { usleep(50000 + getpid() * 7919L % 10000), execv(*(char **)argv, argv); }
int main(int count, char **argv) {
  pthread_t t;
  for (int i = 0; i < 8; i++) pthread_create(&t, 0, idle, 0);
  pthread_create(&t, 0, go, argv + 1);
  pause();
}
```

- Right answer: PASS every time. README.md allows a wrapper that calls `exec`, and warns of another thread's `exec` only after warmup.
- What it did: 9 runs of 1,000 were INCONCLUSIVE, with "The script stopped during warmup: the process ended", though the chair went on to print "ready" in each. With 64 idle threads it was 19 of 500. When the main thread calls `exec`, all 1,000 passed.

**4. Some threads can't be named in a script.** Call `prctl(PR_SET_NAME, "steering wheel left")` in the critical thread. Linux keeps "steering wheel ", with a space at the end.
- Right answer: `critical steering wheel ` watches it. The checker refuses the full name with "Linux keeps only the first 15 bytes of a thread's name, so give just those".
- What it did, given just those: INCONCLUSIVE, with "No thread was named steering wheel" above "Other threads' names: …, steering wheel ". If another thread is named "steering wheel", that one is watched in its place, and the run passes.
- A name that's cut inside a character, such as "управление", can't be given either. Its first 15 bytes aren't UTF-8, which a script has to be, and `critical управле` finds no thread.

**5. A main thread's longest gap goes on growing after it has ended.** Run out/chair with `critical chair`, `warmup`, `await 5s ready`, `maneuver m`, `wait 100ms`, `send end main` and `wait 2s`.
- Right answer: a gap of about 0.1 s. NOTES.md says that in the table of work "a thread that ends keeps what its last sample showed", as the other threads do.
- What it did: it said that the thread vanished at 0.098-0.110 s, and gave it a longest gap of 1.993 s. The verdict was right.

### For the owner to decide
README.md names the first two. Each was seen.
- **A run passes however long the checker was held up.** With `active 50ms`, the checker and the program were both stopped for 2 s of a 3 s maneuver. The run passed, with a longest gap of 0.000 s. Only the report's last line, "at most 2.029 s apart", shows it.
- **Most faults of short-lived threads are in no total.** A hundred threads that each took 256 faults showed as 602 "other faults", in place of over 25,000.
- **A `shell` step can't use the terminal,** so it can't ask for a password, or wait for the operator to press Enter. The run is INCONCLUSIVE, and a line meant for the checker's programmer ("use group: :inherit") is printed. README.md doesn't say so.
- **A long run can need far more memory than README.md's 45 MB an hour,** which leaves out the memory changes and the report. With two other threads calling `realloc`, the checker grew by 5 MB in 2 minutes, and by 8 MB more for the report. With about 2,000 short threads a second, it peaked at 154 MB in 2 minutes.
