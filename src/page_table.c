// The C side of page_table.stet.
// cc:
#include "stet.h"
#include <errno.h>
#include <fcntl.h>
#include <inttypes.h>
#include <stdio.h>
#include <stdlib.h>
#include <unistd.h>

struct PageTable {
  int fd;
};

static void page_table_free_PageTable(PageTable *self) {
  close(self->fd);
  free(self);
}

static StetOutcome page_table_open(int64_t thread_id, StetOutcome ok(PageTable *result)) {
  char path[48];
  snprintf(path, sizeof path, "/proc/%" PRId64 "/pagemap", thread_id);
  int fd = open(path, O_RDONLY | O_CLOEXEC);
  if (fd < 0) return fail_with_Errno((Errno){errno});

  PageTable *table = malloc(sizeof *table);
  if (table == NULL) {
    close(fd);
    return fail_with_Errno((Errno){ENOMEM});
  }

  table->fd = fd;
  return ok(table);
}

static StetOutcome page_table_PageTable_entries(PageTable *self, int64_t first, int64_t count,
                                                StetOutcome ok(U64List result)) {
  const size_t entry_size = sizeof(uint64_t);
  uint64_t *entries = stet_allocate(count * entry_size);
  ssize_t size;
  do {
    size = pread(self->fd, entries, count * entry_size, first * entry_size);
  } while (size < 0 && errno == EINTR);

  if (size < 0) return fail_with_Errno((Errno){errno});
  return ok((U64List){entries, size / entry_size});
}
