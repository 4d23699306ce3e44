#!/bin/sh
# Retries real jobs with the built program.
set -eu
. "$(dirname "$0")/common.sh"

say='echo "start $LIDWATCH_START"'
fail='exit $((LIDWATCH_START + 10))'

expect_exit 0 --retry 5 sh -c "$say"'; [ "$LIDWATCH_START" = 3 ]'
expect_output 'start 1\nstart 2\nstart 3'
expect_text err 'the job failed: retry 2 of 5'
expect_exit 13 --retry 2 sh -c "$say; $fail"
expect_output 'start 1\nstart 2\nstart 3'
expect_exit 137 --retry 1 sh -c "$say"'; kill -KILL $$'
expect_output 'start 1\nstart 2'

# A restart uses no retry, but a job that dies of a refresh has failed.
slow_at_first='if [ "$LIDWATCH_START" = 1 ]; then sleep 8; fi'
expect_exit 13 --retry 1 --awake 1s=restart sh -c "$say; $slow_at_first; $fail"
expect_output 'start 1\nstart 2\nstart 3'
expect_exit 12 --retry 1 --awake 1s=refresh sh -c "$say; $slow_at_first; $fail"
expect_output 'start 1\nstart 2'

# The copy is what a power cut would leave after the first retry.
job="$say"'; if [ "$LIDWATCH_START" = 2 ]; then sleep 2; cp run cut; fi; '"$fail"
expect_exit 13 --resume run --retry 2 sh -c "$job"
expect_output 'start 1\nstart 2\nstart 3'
expect_exit 15 --resume cut --retry 3 sh -c "$job"
expect_output 'start 3\nstart 4\nstart 5'
expect_text err 'off for'
expect_text err 'the job failed: retry 3 of 3'

expect_exit 127 --retry 2 ./missing
expect_output ''
expect_text err "couldn't be started"
expect_no_text err retry
expect_exit 125 --retry 101 echo started
expect_output ''
expect_text err --retry

# The most retries there can be. None meets the helper that the start before it left with a lock.
cat > locker <<'END'
exec 9> lock
flock -n 9 && echo "$LIDWATCH_START"
setsid sleep 60 &
exit 3
END
expect_exit 3 --resume most --report report --retry 100 --grace 50ms sh locker
seq 101 | cmp - out
[ "$(grep -c 'the job failed: retry' report)" = 100 ]

# A signal ends the retries, even if lidwatch finds it together with the job's end.
cat > doomed <<'END'
echo "start $LIDWATCH_START"
touch ready
until [ -e shutdown ]; do sleep 0.1; done
exit 3
END
start_lidwatch --retry 100 sh doomed
wait_for_file ready
kill -STOP "$lidwatch"
touch shutdown
sleep 1
expect_end 143 TERM CONT
expect_output 'start 1'
expect_no_text err retry
