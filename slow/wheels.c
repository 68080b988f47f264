// Sixteen threads named "wheel" each map and unmap a few pages every 2 ms.
#define _GNU_SOURCE
#include <pthread.h>
#include <stdlib.h>
#include <sys/mman.h>
#include <unistd.h>

static void *turn(void *unused) {
  for (;;) {
    size_t size = 4096 * (1 + rand() % 4);
    void *buffer = mmap(NULL, size, PROT_READ | PROT_WRITE, MAP_PRIVATE | MAP_ANONYMOUS, -1, 0);
    usleep(1000);
    munmap(buffer, size);
    usleep(1000);
  }
  return unused;
}

int main(void) {
  pthread_attr_t small;
  pthread_t thread;
  if (mlockall(MCL_CURRENT | MCL_FUTURE)) return 1;
  pthread_attr_init(&small);
  pthread_attr_setstacksize(&small, 65536);
  for (int i = 0; i < 16; i++) {
    if (pthread_create(&thread, &small, turn, NULL)) return 1;
    pthread_setname_np(thread, "wheel");
  }
  pause();
}
