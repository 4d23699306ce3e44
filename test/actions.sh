#!/bin/sh
# Checks what each action does to a real job.
set -eu
. "$(dirname "$0")/common.sh"

# Of three limits that pass together, only the stop acts.
cat > job.sh <<'END'
trap 'echo refreshed' HUP
echo "start $LIDWATCH_START"
sleep 8 &
wait
END
expect_exit 124 --awake 1s=refresh --awake 1s=restart --awake 1s sh job.sh
expect_output 'start 1'
expect_text err outranked

# A continue is only noted, and a refresh sends the chosen signal to the first process alone.
cat > job.sh <<'END'
trap 'echo refreshed' USR1
(sleep 3; echo unharmed) &
until wait; do :; done
END
expect_exit 0 --awake 0.5s=continue --awake 1s=refresh --refresh-signal usr1 sh job.sh
expect_output 'refreshed\nunharmed'
expect_text err continue

# A job that's stopped gets to tidy up, and hasn't succeeded even if it exits with 0.
cat > job.sh <<'END'
trap 'sleep 1; echo tidied; exit 0' TERM
sleep 8 &
wait
END
expect_exit 124 --elapsed 1s sh job.sh
expect_output tidied
expect_text err stopped

# One that won't quit is killed after its grace.
cat > job.sh <<'END'
trap '' TERM
echo working
sleep 8
echo late
END
expect_exit 124 --awake 1s --grace 1s sh job.sh
expect_output working
expect_text err SIGKILL
