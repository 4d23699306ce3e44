#!/bin/sh
# Checks everyday runs of the built program, $PROGRAM, on real processes: the job's streams and exit
# code, limits, and signals. Like every script, it starts in an empty folder.
set -eu
. "$(dirname "$0")/common.sh"

expect_gone() {
  if kill -0 "$(cat "$1")" 2> /dev/null; then echo "the process in $1 is still running"; exit 1; fi
}

# The job's output and exit code pass through, and it gets no input.
echo unread | expect_exit 3 sh -c 'echo "got [$(cat)]"; echo trouble >&2; exit 3'
expect_text out 'got []'
expect_text err trouble
echo 'north pasture' | expect_exit 0 sh -c 'cat; echo end'
expect_output end
expect_exit 137 sh -c 'kill -KILL $$'
expect_exit 127 ./absent
expect_exit 126 ./out

# The job is told which start it is, whatever lidwatch was told, and keeps the other variables.
(
  export LIDWATCH_START=7 PASTURE=north
  expect_exit 0 --awake 1s=restart sh -c 'echo $PASTURE $LIDWATCH_START; [ $LIDWATCH_START = 2 ] || sleep 60'
  expect_output 'north 1\nnorth 2'
)

# Nothing that the job started outlives it.
expect_exit 0 --grace 1s sh -c 'setsid sleep 60 & echo $! > helper'
expect_gone helper

# A stopped job gets to clean up, even if it's paused, and even below a shell that quits at once.
cat > tidy <<'END'
trap 'sleep 0.3; echo tidied; exit' TERM
touch ready
while :; do sleep 0.1; done
END
expect_exit 124 --awake 1s sh -c 'sh tidy; true'
expect_text out tidied
expect_exit 124 --elapsed 1s sh -c 'trap "echo tidied; exit" TERM; kill -STOP $$; sleep 60'
expect_text out tidied

# One that won't quit is killed, along with a helper that left its group.
began=$(date +%s)
expect_exit 124 --awake 1s --grace 1s sh -c 'trap "" TERM; setsid sleep 60 & echo $! > helper; wait'
expect_gone helper
[ $(($(date +%s) - began)) -lt 30 ]

# A refresh reaches the job, and not its helpers.
expect_exit 0 --awake 1s=refresh sh -c 'trap "echo refreshed" HUP; sleep 2 && echo unharmed'
expect_text out refreshed
expect_text out unharmed

# A restart waits until the last process of the first copy has let go of its lock.
cat > locker <<'END'
exec 9> lock
flock -n 9 || exit 9
if [ -e started ]; then exit 0; fi
touch started
(trap "" TERM; exec setsid sleep 60) &
wait
exit 8
END
expect_exit 0 --awake 1s=restart --grace 1s sh locker

# SIGTERM is passed on to the job, and then ends lidwatch.
rm ready
start_lidwatch --awake 60s --report report sh tidy
wait_for_file ready
expect_end 143 TERM
expect_text out tidied
expect_text report 'stopped, because lidwatch received SIGTERM'

# If lidwatch is killed outright, the job goes with it, and the saved report says it's unfinished.
start_lidwatch --awake 60s --report report sh -c 'exec 9> lock; flock 9; touch locked; sleep 60'
wait_for_file locked
expect_end 137 KILL
flock -w 20 lock true
expect_text report "the run wasn't over"

# A calendar limit passes by the real calendar.
expect_exit 124 --calendar "$(date -u -d '3 seconds' +%FT%TZ)" sleep 60
expect_text err 'stopped, because the calendar limit'

# One that has already passed starts nothing.
expect_exit 125 --calendar 2001-01-08T06:00:00+08:00 echo started
expect_output ''
expect_text err passed

# A report that's lost to a full disk is a failure, but not one that its reader didn't wait for.
code=0
"$PROGRAM" true 2> /dev/full || code=$?
[ "$code" = 125 ]
{ "$PROGRAM" sh -c 'until [ -e left ]; do sleep 0.1; done; exit 3' || echo $? > code; } 2>&1 |
  { exec <&-; touch left; }
expect_text code 3

expect_exit 0 --help
expect_text out usage
