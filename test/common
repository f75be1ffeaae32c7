# Helpers for the scripts that record real programs. They run in an empty folder.
project=$(cd "$(dirname "$0")/.." && pwd)
page=$(getconf PAGESIZE)

fail() {
  echo "$*"
  cat out err table 2> /dev/null
  exit 1
}

# skip REASON: ends a script that can't run on this machine.
skip() {
  echo "$1" > "$SKIP_FILE"
  exit 0
}

require_4k_pages() { [ "$page" = 4096 ] || skip "this script's numbers are for pages of 4 KiB"; }

# build OUTPUT SOURCE [FLAGS...]: builds C from the project, with the header that users get.
build() {
  output=$1
  source=$project/$2
  shift 2
  cc -O1 -Wall -Wextra -Werror -D_GNU_SOURCE -pthread -fstack-clash-protection -I"$project/include" \
    -o "$output" "$source" "$@"
}

# Runs a command, saves what it prints in the files out and err, and checks its exit code.
expect_exit() {
  expected_code=$1
  shift
  code=0
  "$@" > out 2> err || code=$?
  [ "$code" = "$expected_code" ] || fail "$*: expected exit code $expected_code, but got $code"
}

expect_text() { grep -qF -- "$2" "$1" || fail "expected '$2' in $1"; }

# save_run ARGUMENTS...: records a scenario named s in run.json.
save_run() { "$PROGRAM" record -s s -o run.json "$@"; }

# record CODE ARGUMENTS...: does that, checks the exit code, and puts the report in the file table.
record() {
  record_code=$1
  shift
  rm -f run.json
  expect_exit "$record_code" save_run "$@"
  "$PROGRAM" report run.json > table || [ $? = 1 ]
}

# expect_refusal MESSAGE COMMAND...: a command like save_run gives this reason, and saves nothing.
expect_refusal() {
  message=$1
  shift
  rm -f run.json
  expect_exit 2 "$@"
  expect_text err "$message"
  [ ! -e run.json ] || fail "$*: a run was saved"
}

# follow PROGRAM ARGUMENTS...: records a run that succeeds. The long interval leaves out the timed
# looks, so the recorder only looks when it gets a message.
follow() {
  echo "$*"
  record 0 --interval 1h "$@"
}

# expect_row TASK DEEPEST STATUS
expect_row() {
  row=$(awk -F '  +' -v task="$1" '$1 == task { print $3, $7 }' table)
  [ "$row" = "$2 $3" ] || fail "$1: expected '$2 $3', but got '$row'"
}

# expect_status TASK STATUS
expect_status() {
  status=$(awk -F '  +' -v task="$1" '$1 == task { print $7 }' table)
  [ "$status" = "$2" ] || fail "$1: expected '$2', but got '$status'"
}

# expect_between TASK LOW HIGH: for real call frames, whose size depends on the compiler.
expect_between() {
  depth=$(awk -F '  +' -v task="$1" '$1 == task { print $3 }' table)
  [ "$depth" -ge "$2" ] && [ "$depth" -le "$3" ] || fail "$1: '$depth' isn't from $2 to $3"
}

# expect_deep TASK: it called go_deep, from test/helpers.h, and that was measured in full.
expect_deep() {
  expect_between "$1" $((200 << 10)) $(((200 << 10) + 4 * page))
  expect_status "$1" ok
}

# expect_sizes TEXT: what --sizes prints for the last recording.
expect_sizes() {
  expect_exit 0 "$PROGRAM" report run.json --sizes
  [ "$(cat out)" = "$1" ] || fail "expected '$1'"
}
