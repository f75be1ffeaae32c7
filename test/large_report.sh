#!/bin/sh
# Merges 200 scenarios of 2,000 tasks each. Task t is deepest in scenario t mod 200.
set -eu

mkdir runs
awk 'BEGIN {
  for (s = 0; s < 200; s++) {
    file = "runs/" s ".json"
    printf "{\"scenario\":\"s%d\",\"page_size\":4096,\"outcome\":\"stopped\",\"stacks\":[", s > file
    for (t = 0; t < 2000; t++) {
      printf "%s{\"task\":\"t%d\",\"size\":65536,\"status\":\"measured\",\"depth\":%d}",
        (t ? "," : ""), t, (t % 200 == s ? 16384 : 4096) > file
    }
    print "]}" > file
    close(file)
  }
}'

"$PROGRAM" report runs > table
right_rows=$(awk '$3 == 16384 && $4 == "s" substr($1, 2) % 200 && $6 == 20480' table | wc -l)
test "$right_rows" -eq 2000
grep -qx 'Total suggested: 40960000' table

# Half of those tasks fit exactly, half are a byte short, and 98,000 more are in no run.
awk 'BEGIN {
  for (t = 0; t < 100000; t++) printf "margin 50%% t%d\ntask %d 4294967296 t%d\n", t, 24576 - t % 2, t
}' > ecu.txt

code=0
"$PROGRAM" report runs --target ecu.txt > table || code=$?
test "$code" -eq 1
test "$(grep -c ' 24576  *0  ok$' table)" -eq 1000
test "$(grep -c ' 24575  *-1  over target$' table)" -eq 1000
test "$(grep -c 'is in the target, but in no current run$' table)" -eq 98000
grep -qx "Total suggested: >=$((2000 * 24576 * 4294967296))" table
grep -qx 'Target total: 10555096878284800000' table

# The tasks that ran get a size with the target's margin and count, in the table's order.
code=0
"$PROGRAM" report runs --target ecu.txt --sizes > sizes || code=$?
test "$code" -eq 1
test "$(wc -l < sizes)" -eq 2000
awk '$3 == 16384 { print "task", $6, "4294967296", $1 }' table | cmp - sizes
