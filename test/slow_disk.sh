#!/bin/sh
# Checks that a report that's slow to save doesn't hold up the job's limits.
set -eu
. "$(dirname "$0")/common.sh"

# Each job's limit passes well before this.
job='sleep 3.5; echo overran'

# The report goes to a pipe that the job has filled, and that nobody reads for a while.
limits='--awake 0.5s=continue --awake 1s'
"$PROGRAM" --report /dev/stderr $limits sh -c "yes >&2 & $job" 2>&1 > out | { sleep 5; tail > err; }
expect_no_text out overran
expect_text err 'sent the job SIGTERM'

# Nor does it hold up the record, whose copy shows the second limit as passed.
limits='--awake 0.5s=continue --awake 1s=continue --grace 0.1s'
copier='[ $LIDWATCH_START = 2 ] || { yes >&2 & sleep 3; cp run cut; }'
"$PROGRAM" --resume run --report /dev/stderr $limits sh -c "$copier" 2>&1 | { sleep 5; tail > err; }
expect_exit 0 --resume cut $limits sh -c "$copier"
expect_text err 'the awake limit of 1s passed'

# A save has two syncs and a rename, so the job starts after 4s, and the next save lasts until 8s.
for stall in fsync,fdatasync:delay_enter=2s /^rename:delay_enter=4s; do
  use_strace -e "trace=${stall%:*}" -e "inject=$stall"
  expect_exit 124 --report report --awake 5s sh -c "$job"
  expect_no_text out overran
  expect_text report 'stopped, because the awake limit of 5s passed'
done
