// The C side of page_table.stet.
// cc:
#include "stet.h"
#include <errno.h>
#include <fcntl.h>
#include <inttypes.h>
#include <stdio.h>
#include <stdlib.h>
#include <sys/resource.h>
#include <unistd.h>

struct PageTable {
  int fd;
};

static void page_table_free_PageTable(PageTable *self) {
  close(self->fd);
  free(self);
}

// A page table stays open for its process's life. If they took the last descriptors, no connection
// could be accepted, and the test build would wait forever.
static int is_reserved(int fd) {
  const int reserved_count = 4;
  struct rlimit limit;
  return getrlimit(RLIMIT_NOFILE, &limit) == 0 && (rlim_t)fd + reserved_count >= limit.rlim_cur;
}

static StetOutcome page_table_open(int64_t thread_id, StetOutcome ok(PageTable *result)) {
  char path[48];
  snprintf(path, sizeof path, "/proc/%" PRId64 "/pagemap", thread_id);
  int fd = open(path, O_RDONLY | O_CLOEXEC);
  if (fd < 0) return fail_with_Errno((Errno){errno});
  if (is_reserved(fd)) {
    close(fd);
    return fail_with_Errno((Errno){EMFILE});
  }

  PageTable *table = malloc(sizeof *table);
  if (table == NULL) {
    close(fd);
    return fail_with_Errno((Errno){ENOMEM});
  }

  table->fd = fd;
  return ok(table);
}

static StetOutcome page_table_PageTable_entries(PageTable *self, int64_t first, int64_t count,
                                                StetOutcome ok(U64List result)) {
  const size_t entry_size = sizeof(uint64_t);
  uint64_t *entries = stet_allocate(count * entry_size);
  ssize_t size;
  do {
    size = pread(self->fd, entries, count * entry_size, first * entry_size);
  } while (size < 0 && errno == EINTR);

  if (size < 0) return fail_with_Errno((Errno){errno});
  return ok((U64List){entries, size / entry_size});
}
