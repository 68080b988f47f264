// A stand-in for a control program. It locks its memory, starts a 1 ms loop in a thread for each
// argument, under that name, and prints "ready". Its input holds only a page, and it puts its
// brakes on at SIGTERM.
//
// It obeys these lines, in which T counts the threads from 1, and then prints "ok":
//   leak T N  thread T maps N pages, 30 ms apart, and so takes N faults
//   hang T    it stops running
//   go T      it carries on after a hang
//   spin T    it never sleeps again
//   end T     it ends
// It obeys these without a word, and ignores all others:
//   nap       stop reading for 300 ms
//   deaf      stop reading for good
#define _GNU_SOURCE
#include <fcntl.h>
#include <pthread.h>
#include <semaphore.h>
#include <signal.h>
#include <stdio.h>
#include <stdlib.h>
#include <string.h>
#include <sys/mman.h>
#include <sys/prctl.h>
#include <unistd.h>

enum { MAX_LOOPS = 8 };
enum order { NONE, LEAK, HANG, SPIN, END };

static struct loop {
  const char *name;
  pthread_t thread;
  volatile enum order order;
  volatile int pages;
  sem_t go;
} loops[MAX_LOOPS];

static sem_t done;

// Braking takes a while, so this also shows that SIGKILL didn't follow at once.
static void brake(int signal) {
  usleep(200000);
  _exit(write(2, "brakes on\n", 10) < 0);
}

static void leak(int pages) {
  for (int i = 0; i < pages; i++) {
    void *page = mmap(NULL, 4096, PROT_READ | PROT_WRITE, MAP_PRIVATE | MAP_ANONYMOUS, -1, 0);
    if (page == MAP_FAILED) exit(1);
    usleep(30000);
  }
}

static void *run(void *given) {
  struct loop *loop = given;
  prctl(PR_SET_NAME, loop->name);  // pthread_setname_np would refuse a long name.
  sem_post(&done);
  for (;;) {
    usleep(1000);
    enum order order = loop->order;
    if (order == NONE) continue;
    loop->order = NONE;
    if (order == LEAK) leak(loop->pages);
    sem_post(&done);
    if (order == HANG) sem_wait(&loop->go);
    if (order == SPIN) for (;;) {}
    if (order == END) return NULL;
  }
}

// Stacks are small, so that everything fits under the usual limit of 8 MiB of locked memory.
static void start(struct loop *loop, const char *name) {
  pthread_attr_t small;
  pthread_attr_init(&small);
  pthread_attr_setstacksize(&small, 1 << 17);
  loop->name = name;
  if (pthread_create(&loop->thread, &small, run, loop)) exit(1);
  sem_wait(&done);
}

static void tell(struct loop *loop, enum order order) {
  loop->order = order;
  sem_wait(&done);
}

static void obey(const char *word, struct loop *loop, int pages) {
  if (!strcmp(word, "leak")) loop->pages = pages, tell(loop, LEAK);
  else if (!strcmp(word, "hang")) tell(loop, HANG);
  else if (!strcmp(word, "go")) sem_post(&loop->go);
  else if (!strcmp(word, "spin")) tell(loop, SPIN);
  else if (!strcmp(word, "end")) tell(loop, END), pthread_join(loop->thread, NULL);
  else exit(1);

  usleep(30000);  // So that a thread that was told to hang has done so.
  puts("ok");
}

int main(int count, char **names) {
  if (count > 1 + MAX_LOOPS || mlockall(MCL_CURRENT | MCL_FUTURE)) return 1;
  if (count == 1) return 0;
  signal(SIGTERM, brake);
  fcntl(0, F_SETPIPE_SZ, 4096);
  setvbuf(stdout, NULL, _IOLBF, 0);
  for (int i = 1; i < count; i++) start(&loops[i - 1], names[i]);
  usleep(50000);
  puts("ready");

  char line[80], word[16];
  int thread, pages = 0;
  while (fgets(line, sizeof line, stdin) && strcmp(line, "deaf\n")) {
    if (!strcmp(line, "nap\n")) usleep(300000);
    if (sscanf(line, "%15s %d %d", word, &thread, &pages) < 2) continue;
    if (thread < 1 || thread >= count) return 1;
    obey(word, &loops[thread - 1], pages);
  }
  for (;;) pause();
}
