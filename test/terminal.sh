#!/bin/sh
# At a terminal, a test build runs as it does alone, or else the recording is refused.
set -eu
. "$(dirname "$0")/common"
require_4k_pages
build steps test/steps.c -ldl
build pty test/pty.c

# save_in PLACE KEYS ARGUMENTS...: what the terminal shows goes to standard error.
save_in() {
  echo "$*"
  place=$1 keys=$2
  shift 2
  rm -f run.json
  ./pty "$place" "$keys" "$PROGRAM" record -s s -o run.json "$@" >&2
}

for limit in '--duration 2s' ''; do
  expect_exit 0 save_in foreground '' $limit ./steps run 100 set_mode run 200000
  expect_sizes 'task 258048 1 w'
done

stopped='was stopped for using the terminal'
answer='y
'
for use in set_mode read read_tty; do
  for steps in "$use" "( $use )" "block_signals $use"; do
    expect_exit 0 save_in foreground "$answer" ./steps run 100 create ready $steps run 200000
    expect_sizes 'task 258048 1 w'
  done

  # In the background it can't be done, whichever process tries, and however long the run may be.
  expect_refusal "$stopped" save_in background "$answer" --interval 1h \
    ./steps run 100 create ready $use run 200000
  expect_refusal "$stopped" save_in foreground "$answer" --duration 1h \
    ./steps run 100 create ready new_group $use run 200000
  expect_refusal "$stopped" save_in foreground "$answer" --duration 2s \
    ./steps run 100 create ready '(' new_group $use ')'
done

# A build that leaves the terminal alone is recorded anywhere, even if it stops for its own reasons.
for where in foreground background; do
  for steps in pause stop '( stop )'; do
    expect_exit 0 save_in $where '' --duration 2s ./steps run 200000 $steps
    expect_sizes 'task 258048 1 w'
  done
done

# This leaves the ID of a process in a session of its own, which ignores every signal that it can.
stray='setsid sh -c "echo \$\$ > pid; exec ./steps block_signals create started pause" &
  until rm started 2> /dev/null; do sleep 0.05; done'

expect_no_stray() { [ ! -e "/proc/$(cat pid)" ] || fail 'a process was left behind'; }

expect_exit 0 save_in foreground '' sh -c "$stray; ./steps run 100"
expect_no_stray

# Ctrl-C ends the recording, whether the build dies of it, ignores it or exits with 0.
ctrl_c=$(printf '\003')
for ending in 'exec ./steps' 'exec ./steps block_signals' 'trap "exit 0" INT; ./steps'; do
  expect_exit 130 save_in foreground "$ctrl_c" \
    sh -c "$stray; $ending run 100 set_mode create ready pause"
  [ ! -e run.json ] || fail 'an interrupted run was saved'
  expect_no_stray
done

# The recorder may hear of the build's death before it hears of the signal.
for _ in $(seq 30); do
  expect_exit 130 save_in foreground "$ctrl_c" ./steps run 100 create ready pause
  [ ! -e run.json ] || fail 'an interrupted run was saved'
done

# After --duration, a program under a script gets SIGTERM, and time to obey it.
program='trap "sleep 0.2; ./steps run 100 create obeyed; exit" TERM; ./steps run 200000 pause'
expect_exit 0 save_in foreground '' --duration 2s sh -c "$stray; sh -c '$program'; exit"
expect_sizes 'task 258048 1 w'
[ -e obeyed ] || fail 'the shutdown was cut short'
expect_no_stray
