#!/bin/sh
# Kills lidwatch and carries its run on at once. The new copy of the job never meets the old.
set -eu
. "$(dirname "$0")/helpers.sh"

command -v python3 > /dev/null || skip "python3 is missing"

# A process that holds much memory is slow to die, and this one is in a group of its own.
cat > maps.py <<'END'
import os, subprocess
if os.environ["LIDWATCH_START"] == "1":
    held = b"x" * (2 << 30)
    subprocess.run("while :; do echo old copy; sleep 0.01; done", shell=True)
END
set -- --resume run sh -c 'echo start $LIDWATCH_START; timeout 1h python3 maps.py; exit'
"$PROGRAM" "$@" >> log &
timeout 40 sh -c 'until grep -q "old copy" log; do sleep 0.1; done'
kill -KILL $!
wait $! || true
"$PROGRAM" "$@" >> log 2> err
sleep 1
[ "$(tail -n 1 log)" = 'start 2' ]
