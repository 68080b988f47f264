// A program that crashes when it reads a line, and has enough memory to take a while to dump core.
// Its argument is the thread that crashes, "main" or "steering".
#define _GNU_SOURCE
#include <pthread.h>
#include <stdio.h>
#include <stdlib.h>
#include <string.h>
#include <sys/mman.h>
#include <unistd.h>

static char map[256 << 20];
static int *volatile nowhere;
static volatile int is_doomed;

static void *steer(void *unused) {
  while (!is_doomed) usleep(1000);
  *nowhere = 1;
  return unused;
}

int main(int count, char **arguments) {
  pthread_t steering;
  memset(map, 1, sizeof map);
  if (count != 2 || mlock(map, 4096) || pthread_create(&steering, NULL, steer, NULL)) return 1;
  pthread_setname_np(steering, "steering");
  usleep(100000);
  puts("ready");
  fflush(stdout);

  getchar();
  if (!strcmp(arguments[1], "main")) abort();
  is_doomed = 1;
  pause();
}
