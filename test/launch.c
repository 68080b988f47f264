// launch COUNT PROGRAM runs itself COUNT more times, and then PROGRAM. Each time it has many
// threads, and the one that calls exec isn't the main one.
#include <pthread.h>
#include <stdio.h>
#include <stdlib.h>
#include <unistd.h>

static char **arguments;

static void *idle(void *unused) {
  for (;;) pause();
  return unused;
}

static void *go(void *unused) {
  char next[16];
  int left = atoi(arguments[1]);
  sprintf(next, "%d", left - 1);
  if (left > 0) execl(arguments[0], arguments[0], next, arguments[2], NULL);
  else execl(arguments[2], arguments[2], NULL);
  exit(1);
}

int main(int count, char **given) {
  pthread_attr_t small;
  pthread_t thread;
  if (count != 3) return 1;
  arguments = given;
  pthread_attr_init(&small);
  pthread_attr_setstacksize(&small, 1 << 17);
  for (int i = 0; i < 32; i++) pthread_create(&thread, &small, idle, NULL);
  pthread_create(&thread, &small, go, NULL);
  idle(NULL);
}
