#!/bin/sh
# A job's helpers have both their graces timed by Stet's runtime, and not by the supervisor. This
# checks that they're counted in awake time too.
set -eu
. "$(dirname "$0")/common.sh"

use_shifted_clocks

# helper SHIFT SECONDS: when it's asked to quit, shifts the clocks and tidies up for that long.
cat > helper <<'END'
trap 'is_asked=yes' TERM
touch ready
until [ "${is_asked:-}" ]; do sleep 0.1; done
trap '' TERM
sleep 0.5
echo "$1" > next && mv next shift
sleep "$2"
echo tidied
END

# job SHIFT SECONDS LAST: starts a helper in a session of its own, and then runs the command LAST.
cat > job <<'END'
setsid sh helper "$1" "$2" &
until [ -e ready ]; do sleep 0.1; done
$3
END

# Neither a sleep nor a correction uses up the time to finish, but the same time awake does.
worker='(sleep 0.5; echo "$0" > next && mv next shift; sleep 3; echo finished) &'
for shift in '7200 0' '0 86400'; do
  expect_exit 0 --grace 1m sh -c "$worker" "$shift"
  expect_output finished
  expect_no_text err helpers
  rm shift
done
expect_exit 0 --grace 1m sh -c "$worker" '0 0 7200'
expect_output ''
expect_text err 'ended the helpers'

# Nor do they use up the time to quit, which comes next.
rm shift
expect_exit 0 --grace 4s sh job '7200 0' 1.5 true
expect_text err 'asleep for'
expect_text out tidied

rm shift ready
expect_exit 0 --grace 4s sh job '0 86400' 1.5 true
expect_text err 'the calendar was set forward'
expect_text out tidied

# Nor does a sleep after a stop, below a shell that quits at once.
rm shift ready
expect_exit 124 --awake 3s --grace 1m sh job '7200 0' 1.5 'sleep 60'
expect_text err 'asleep for'
expect_text out tidied

# The same time awake does use it up, which shows that the shift reaches the clock that's used. The
# supervisor has no part in that.
rm shift ready
expect_exit 0 --grace 4s sh job '0 0 7200' 3 true
expect_text err 'awake for 2h'
expect_no_text out tidied
expect_no_text err SIGKILL
