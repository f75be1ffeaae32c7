#!/bin/sh
# Merges 200 scenarios of 2,000 tasks each. Task t is deepest in scenario t mod 200.
set -eu

mkdir runs
awk 'BEGIN {
  for (s = 0; s < 200; s++) {
    file = "runs/" s ".json"
    printf "{\"scenario\":\"s%d\",\"page_size\":4096,\"outcome\":\"stopped\",\"stacks\":[", s > file
    for (t = 0; t < 2000; t++) {
      printf "%s{\"task\":\"t%d\",\"size\":65536,\"status\":\"measured\",\"depth\":%d}",
        (t ? "," : ""), t, (t % 200 == s ? 16384 : 4096) > file
    }
    print "]}" > file
    close(file)
  }
}'

"$PROGRAM" report runs > table
right_rows=$(awk '$3 == 16384 && $4 == "s" substr($1, 2) % 200 && $6 == 20480' table | wc -l)
test "$right_rows" -eq 2000
grep -qx 'Total suggested: 40960000' table
