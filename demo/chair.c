// A stand-in for a control program, which misbehaves on request. It locks its memory, starts a
// thread named "steering", and prints "ready". Then it obeys each line of its input, and prints
// "done". With the argument "unlocked" or "on-touch", it locks nothing or locks lazily.
#define _GNU_SOURCE
#include <pthread.h>
#include <semaphore.h>
#include <stdio.h>
#include <stdlib.h>
#include <string.h>
#include <sys/mman.h>
#include <sys/syscall.h>
#include <unistd.h>

enum { PAGE = 65536, STACK = 4 * PAGE };  // A multiple of any usual page size.

static sem_t steering_asked, worker_asked, answered;
static void (*job)(void);
static pthread_t steering;
static char spare[PAGE] __attribute__((aligned(PAGE)));

static void check(int is_ok, const char *what) {
  if (!is_ok) {
    fprintf(stderr, "chair: %s failed\n", what);
    exit(1);
  }
}

static char *map(size_t bytes) {
  char *memory = mmap(NULL, bytes, PROT_READ | PROT_WRITE, MAP_PRIVATE | MAP_ANONYMOUS, -1, 0);
  check(memory != MAP_FAILED, "mmap");
  return memory;
}

static void turn(void) {}
static void allocate(void) { memset(map(PAGE), 1, PAGE); }
static void touch_spare(void) { *(volatile char *)spare = 1; }
static void take_over(void) { pthread_setname_np(pthread_self(), "steering"); }

// pthread_exit would load a library first, and so fault.
static void end_thread(void) { syscall(SYS_exit, 0); }

static void leave(void) {
  sem_post(&answered);
  end_thread();
}

static void *serve(sem_t *asked) {
  for (;;) {
    if (sem_wait(asked) != 0) continue;
    job();
    sem_post(&answered);
  }
}

static void *steer(void *unused) { return serve(&steering_asked); }
static void *work(void *unused) { return serve(&worker_asked); }

static void ask(sem_t *asked, void (*what)(void)) {
  job = what;
  sem_post(asked);
  while (sem_wait(&answered) != 0) {}
}

static void ask_steering(void (*what)(void)) { ask(&steering_asked, what); }

// Stacks are small, so that everything fits under the usual limit of 8 MiB of locked memory.
static pthread_t start(void *(*work)(void *)) {
  pthread_attr_t attributes;
  pthread_t thread;
  pthread_attr_init(&attributes);
  pthread_attr_setstacksize(&attributes, STACK);
  check(pthread_create(&thread, &attributes, work, NULL) == 0, "pthread_create");
  pthread_attr_destroy(&attributes);
  return thread;
}

static void *nothing(void *unused) { return unused; }

static void *idle(void *unused) {
  for (;;) pause();
  return unused;
}

// Makes threads and mappings come and go as fast as it can.
static void *churn(void *unused) {
  for (;;) {
    char *memory = map(PAGE);
    pthread_join(start(nothing), NULL);
    munmap(memory, PAGE);
  }
  return unused;
}

static void crowd(int threads, size_t mebibytes) {
  for (int i = 0; i < threads; i++) start(idle);
  map(mebibytes << 20);
}

static void obey(const char *order) {
  int threads;
  size_t mebibytes;
  if (!strcmp(order, "turn")) ask_steering(turn);
  else if (!strcmp(order, "plan route")) ask_steering(allocate);
  else if (!strcmp(order, "touch")) ask_steering(touch_spare);
  else if (!strcmp(order, "end steering")) ask_steering(leave), pthread_join(steering, NULL);
  else if (!strcmp(order, "start worker")) pthread_setname_np(start(work), "worker");
  else if (!strcmp(order, "work")) ask(&worker_asked, allocate);
  else if (!strcmp(order, "take over")) ask(&worker_asked, take_over);
  else if (!strcmp(order, "log")) allocate();
  else if (!strcmp(order, "unlock")) check(munlock(spare, PAGE) == 0, "munlock");
  else if (!strcmp(order, "churn")) start(churn);
  else if (!strcmp(order, "end main")) end_thread();
  else if (sscanf(order, "crowd %d %zu", &threads, &mebibytes) == 2) crowd(threads, mebibytes);
  else check(0, order);
}

int main(int count, char **arguments) {
  const char *mode = count > 1 ? arguments[1] : "locked";
  int flags = MCL_CURRENT | MCL_FUTURE | (strcmp(mode, "on-touch") ? 0 : MCL_ONFAULT);
  if (strcmp(mode, "unlocked")) check(mlockall(flags) == 0, "mlockall");

  setvbuf(stdout, NULL, _IOLBF, 0);
  sem_init(&steering_asked, 0, 0);
  sem_init(&worker_asked, 0, 0);
  sem_init(&answered, 0, 0);
  steering = start(steer);
  pthread_setname_np(steering, "steering");
  ask_steering(turn);
  puts("ready");

  char order[80];
  while (fgets(order, sizeof order, stdin)) {
    order[strcspn(order, "\n")] = 0;
    obey(order);
    puts("done");
  }
}
