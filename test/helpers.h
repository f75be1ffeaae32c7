// What the scripts' programs share. It leaves out stackdepth.h, since some of them must.
#include <assert.h>
#include <stdlib.h>
#include <string.h>
#include <sys/mman.h>
#include <sys/socket.h>
#include <sys/un.h>
#include <unistd.h>

static inline int is(const char *word, const char *name) { return strcmp(word, name) == 0; }

// Makes a call whose frame is this large.
__attribute__((noinline, unused)) static void use_stack(size_t bytes) {
  volatile char frame[bytes];
  frame[0] = 1;
  (void)frame[0];
}

// This is the depth that expect_deep looks for, in test/common.
static inline void go_deep(void) { use_stack(200 * 1024); }

// Returns memory that nothing has touched.
static inline char *map_fresh(size_t size, int flags) {
  char *low = mmap(NULL, size, PROT_READ | PROT_WRITE, MAP_ANONYMOUS | flags, -1, 0);
  assert(low != MAP_FAILED);
  return low;
}

static inline int connect_to_recorder(void) {
  struct sockaddr_un address = {.sun_family = AF_UNIX};
  strcpy(address.sun_path, getenv("STACKDEPTH_SOCKET"));
  int fd = socket(AF_UNIX, SOCK_STREAM, 0);
  assert(connect(fd, (struct sockaddr *)&address, sizeof address) == 0);
  return fd;
}
