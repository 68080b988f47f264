// A control program with a "steering" loop and two "wheel" loops, for loops.sh. It prints "ready",
// then obeys each line of its input, and prints "ok".
//   park   the steering thread hangs       fault  it takes page faults
//   go     it carries on                   spin   it never sleeps again
//   drop   one wheel thread ends
#define _GNU_SOURCE
#include <pthread.h>
#include <semaphore.h>
#include <stdio.h>
#include <stdlib.h>
#include <sys/mman.h>
#include <unistd.h>

static sem_t go, done;
static volatile char order, drop;

static void *steer(void *unused) {
  for (;;) {
    usleep(1000);
    char asked = order;
    if (!asked) continue;
    order = 0;
    if (asked == 'f' && mmap(0, 4 * 4096, 3, MAP_PRIVATE | MAP_ANONYMOUS, -1, 0) == MAP_FAILED) {
      exit(9);
    }
    sem_post(&done);
    if (asked == 'p') sem_wait(&go);
    if (asked == 's') for (;;) {}
  }
}

static void *wheel(void *may_drop) {
  while (!(may_drop && drop)) usleep(1000);
  return NULL;
}

static pthread_t start(void *(*work)(void *), void *with, const char *name) {
  pthread_attr_t attributes;
  pthread_t thread;
  pthread_attr_init(&attributes);
  pthread_attr_setstacksize(&attributes, 1 << 17);
  if (pthread_create(&thread, &attributes, work, with)) exit(7);
  pthread_setname_np(thread, name);
  return thread;
}

int main(void) {
  char line[80];
  if (mlockall(MCL_CURRENT | MCL_FUTURE)) return 8;
  setvbuf(stdout, NULL, _IOLBF, 0);
  start(steer, NULL, "steering");
  start(wheel, NULL, "wheel");
  pthread_t second = start(wheel, line, "wheel");
  usleep(50000);
  puts("ready");

  while (fgets(line, sizeof line, stdin)) {
    if (line[0] == 'd') drop = 1, pthread_join(second, NULL);
    else if (line[0] == 'g') sem_post(&go);
    else order = line[0], sem_wait(&done);
    usleep(30000);
    puts("ok");
  }
}
