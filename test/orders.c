// A program whose input holds only a page, and that puts its brakes on at SIGTERM. Each argument
// names a thread. It obeys these lines, and ignores others:
//   nap    stop reading for 300 ms
//   deaf   stop reading for good
//   fault  have the first thread fault, and print "ok"
#define _GNU_SOURCE
#include <fcntl.h>
#include <pthread.h>
#include <signal.h>
#include <stdio.h>
#include <stdlib.h>
#include <string.h>
#include <sys/mman.h>
#include <sys/prctl.h>
#include <unistd.h>

static char *volatile told;

// Braking takes a while, so this also shows that SIGKILL didn't follow at once.
static void brake(int signal) {
  usleep(200000);
  _exit(write(2, "brakes on\n", 10) < 0);
}

static void *work(void *name) {
  prctl(PR_SET_NAME, name);
  for (;;) {
    usleep(1000);
    if (told != name) continue;
    if (mmap(NULL, 4096, PROT_READ | PROT_WRITE, MAP_PRIVATE | MAP_ANONYMOUS, -1, 0) == MAP_FAILED) exit(1);
    told = NULL;
  }
}

int main(int count, char **names) {
  pthread_attr_t small;
  pthread_t thread;
  if (mlockall(MCL_CURRENT | MCL_FUTURE)) return 1;
  if (count < 2) return 0;
  signal(SIGTERM, brake);
  fcntl(0, F_SETPIPE_SZ, 4096);
  setvbuf(stdout, NULL, _IOLBF, 0);
  pthread_attr_init(&small);
  pthread_attr_setstacksize(&small, 1 << 17);
  for (int i = 1; i < count; i++) {
    if (pthread_create(&thread, &small, work, names[i])) return 1;
  }
  usleep(300000);
  puts("ready");

  char line[2000];
  while (fgets(line, sizeof line, stdin) && strcmp(line, "deaf\n")) {
    if (!strcmp(line, "nap\n")) usleep(300000);
    if (strcmp(line, "fault\n")) continue;
    for (told = names[1]; told;) usleep(1000);
    puts("ok");
  }
  for (;;) pause();
}
