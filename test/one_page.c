// A program that locks just one page of its memory, prints "ready", and waits for its input to end.
#include <stdio.h>
#include <sys/mman.h>
#include <unistd.h>

static char page[4096] __attribute__((aligned(4096)));

int main(void) {
  if (mlock(page, sizeof page)) return 1;
  puts("ready");
  fflush(stdout);
  while (read(0, page, sizeof page) > 0) {}
}
