#!/bin/sh
# Carries runs on with the built program. A copy of the record stands for what a power cut leaves.
set -eu
. "$(dirname "$0")/common.sh"

cat > job.sh <<'END'
trap 'echo refresh' HUP
pause() { sleep "$1" & until wait; do :; done; }
echo "start $LIDWATCH_START"
if [ "$LIDWATCH_START" = 1 ]; then
  pause 3
  cp run cut
  pause 2
  exit 3
fi
pause 6
echo "too late"
END

refreshes='--awake 2s=refresh --elapsed 4s=refresh'
expect_exit 3 --resume run $refreshes --awake 7s sh job.sh
expect_output 'start 1\nrefresh\nrefresh'
expect_exit 3 --resume run $refreshes --awake 7s sh job.sh
expect_output ''
expect_text err exited

expect_exit 125 --resume cut $refreshes --awake 9s sh job.sh
expect_output ''
expect_text err cut
expect_exit 124 --resume cut $refreshes --awake 7s sh job.sh
expect_output 'start 2'
expect_text err 'off for'
expect_exit 124 --resume cut $refreshes --awake 7s sh job.sh
expect_output ''
expect_text err stopped

rm run cut
cat > job.sh <<'END'
echo "start $LIDWATCH_START"
if [ "$LIDWATCH_START" = 1 ]; then cp run cut; fi
sleep 8
END
expect_exit 124 --resume run --elapsed 1.5s=restart --elapsed 3s sh job.sh
expect_output 'start 1\nstart 2'
expect_exit 124 --resume cut --elapsed 1.5s=restart --elapsed 3s sh job.sh
expect_output ''
expect_text err outranked

# A shutdown's SIGTERM reaches the job before lidwatch.
job='echo "start $LIDWATCH_START"; if [ "$LIDWATCH_START" = 1 ]; then kill -TERM $$; fi'
expect_exit 143 --resume shutdown sh -c "$job"
expect_output 'start 1'
expect_text err SIGTERM
expect_exit 0 --resume shutdown sh -c "$job"
expect_output 'start 2'
expect_text err 'off for'

echo 'north pasture: 212 sheep' > herd.txt
expect_exit 125 --resume herd.txt echo started
expect_output ''
expect_text err herd.txt
expect_text herd.txt '212 sheep'

# The report's file is known by any name, even before either is there.
mkdir card
ln -s card/new link
for report in card/new "$PWD/card/../card/new" link; do
  expect_exit 125 --resume card/new --report "$report" echo started
  expect_text err "it's also the report's file"
  [ ! -e card/new ]
done

# The lock outlasts every save, and holds under another name. The job doesn't get it.
cat > holder <<'END'
ls /proc/$$/fd > open_files
if [ "$LIDWATCH_START" = 1 ]; then touch ready; until [ -e enough ]; do sleep 0.1; done; fi
END
busy=$(seq -f '--awake %g0ms=continue' 1 300)
start_lidwatch --resume link $busy sh holder
wait_for_file ready
for _ in $(seq 100); do
  for name in link card/new; do
    expect_exit 125 --resume $name $busy sh holder
    expect_text err 'in use by another lidwatch'
  done
done

# A copy is a file of its own.
cp card/new copy
expect_exit 0 --resume copy $busy sh holder
touch enough
expect_end 0
[ -L link ]
mv open_files with_resume
expect_exit 0 sh holder
cmp open_files with_resume

# Of several that begin the same run at once, one starts the job.
for round in $(seq 10); do
  for _ in $(seq 6); do "$PROGRAM" --resume race$round sh -c "echo $round >> starts" 2> /dev/null & done
  wait
done
seq 10 | cmp - starts

# If lidwatch is killed, the run can be carried on at once, and never meets the job's last copy.
cat > locker <<'END'
exec 9> lock
flock -n 9 || exit 9
if [ "$LIDWATCH_START" = 6 ]; then exit 0; fi
touch "locked$LIDWATCH_START"
sleep 60
END
for start in $(seq 5); do
  start_lidwatch --resume killed sh locker
  wait_for_file "locked$start"
  expect_end 137 KILL
done
expect_exit 0 --resume killed sh locker
[ "$(grep -c 'off for' err)" = 5 ]
