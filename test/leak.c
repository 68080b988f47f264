// A stand-in for a control program that leaks. It locks its memory, starts the threads "steering"
// and "logger", and prints "ready". The line "s 10" or "l 10" has one of them map 10 pages, 30 ms
// apart, and a negative count has it hang. It then prints "ok".
#define _GNU_SOURCE
#include <pthread.h>
#include <semaphore.h>
#include <stdio.h>
#include <stdlib.h>
#include <sys/mman.h>
#include <unistd.h>

static sem_t done;
static volatile int pages[2];

static void *work(void *count) {
  volatile int *left = count;
  for (;;) {
    usleep(1000);
    if (*left < 0) {
      sem_post(&done);
      for (;;) pause();
    }
    if (!*left) continue;
    if (mmap(0, 4096, PROT_READ | PROT_WRITE, MAP_PRIVATE | MAP_ANONYMOUS, -1, 0) == MAP_FAILED) exit(9);
    usleep(30000);
    if (!--*left) sem_post(&done);
  }
}

static void start(int who, const char *name) {
  pthread_attr_t attributes;
  pthread_t thread;
  pthread_attr_init(&attributes);
  pthread_attr_setstacksize(&attributes, 1 << 17);
  if (pthread_create(&thread, &attributes, work, (void *)&pages[who])) exit(7);
  pthread_setname_np(thread, name);
}

int main(void) {
  char line[80];
  if (mlockall(MCL_CURRENT | MCL_FUTURE)) return 8;
  setvbuf(stdout, 0, _IOLBF, 0);
  start(0, "steering");
  start(1, "logger");
  usleep(50000);
  puts("ready");
  while (fgets(line, sizeof line, stdin)) {
    pages[line[0] == 'l'] = atoi(line + 2);
    sem_wait(&done);
    puts("ok");
  }
}
