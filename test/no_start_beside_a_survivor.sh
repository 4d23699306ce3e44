#!/bin/sh
# Stet's runtime can report a job's end while some of its processes are still running. This checks
# that they never meet a second copy.
set -eu
. "$(dirname "$0")/common.sh"

# job COMMAND: leaves a helper holding a lock, and runs COMMAND when it's asked to quit.
cat > job <<'END'
if [ -e started ]; then echo "started again"; exit 0; fi
touch started
(trap '' TERM; exec flock lock sleep 8) &
trap "$1" TERM
wait
END

expect_no_second_copy() {
  expect_exit 126 --awake 1s=restart --grace 1s sh job "$1"
  expect_no_text out 'started again'
  expect_text err "the job couldn't be started: its last copy is still running"
  expect_text err 'the job left processes running: '
  flock -w 60 lock rm started
}

# The process that tracks the job is killed, as it might be when memory runs out.
expect_no_second_copy 'kill -KILL $PPID'

expect_no_carrying_on() {
  expect_exit 126 "$@"
  expect_text err "the job couldn't be started: its last copy is still running"
  flock -w 60 lock true
  expect_exit 0 "$@"
  expect_output 'started again'
  rm started run
}

# Nor is a run carried on beside such a process.
set -- --resume run --awake 1s=restart --grace 1s sh job 'kill -KILL $PPID'
expect_exit 126 "$@"
expect_no_carrying_on "$@"

# Nor beside one that's left when lidwatch is killed along with the tracker. Lidwatch is paused
# first, so that it can't note what happened.
set -- --resume run --awake 1s=restart --grace 1m sh job 'echo $PPID > tracker; sleep 5'
start_lidwatch "$@"
wait_until '[ -s tracker ]'
kill -STOP "$lidwatch"
kill -KILL "$(cat tracker)"
expect_end 137 KILL
expect_no_carrying_on "$@"

# A child that lidwatch was started with, such as the reader in 2> >(tee log), isn't the job's.
printf '%s\n' 'sleep 4 &' 'exec "$@"' > with_a_child
launcher='sh with_a_child'
expect_exit 0 --awake 1s=restart --grace 1s sh job exit
expect_text out 'started again'
expect_no_text err 'the job left'
rm started

# Nor is a daemon that such a child leaves later.
printf '%s\n' '(sleep 0.5; sleep 12 &) &' 'exec "$@"' > with_a_dialer
launcher='sh with_a_dialer'
expect_exit 0 --resume dialed --retry 3 sh -c 'sleep 1; [ $LIDWATCH_START = 2 ]'
expect_no_text err 'the job left'
expect_exit 0 --awake 1s=restart sh -c '[ $LIDWATCH_START = 2 ] || sleep 60'
expect_no_text err 'the job left'

# That holds even if the job has to be killed, or leaves helpers that have to be ended.
expect_exit 0 --awake 2s=restart --grace 1s sh -c 'trap "" TERM; [ $LIDWATCH_START = 2 ] || sleep 60'
expect_no_text err 'the job left'
expect_exit 0 --retry 1 --grace 3s sh -c '[ $LIDWATCH_START = 2 ] || { sleep 60 & exit 1; }'
expect_no_text err 'processes running'

# No signal reaches the job, as if it had become another user through sudo.
use_strace -e trace=kill,pidfd_send_signal -e inject=kill,pidfd_send_signal:error=EPERM
expect_no_second_copy exit
