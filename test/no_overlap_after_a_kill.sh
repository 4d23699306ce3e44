#!/bin/sh
# Kills lidwatch and carries its run on at once. The new copy of the job never meets the old.
set -eu
. "$(dirname "$0")/common.sh"

command -v python3 > /dev/null || skip "python3 is missing"

# A process that holds much memory is slow to die, and this one is in a group of its own.
cat > maps.py <<'END'
import os, subprocess
if os.environ["LIDWATCH_START"] == "1":
    held = b"x" * (2 << 30)
    subprocess.run("while :; do echo old copy; sleep 0.01; done", shell=True)
END
set -- --resume run sh -c 'echo start $LIDWATCH_START; timeout 1h python3 maps.py; exit'
"$PROGRAM" "$@" >> log &
lidwatch=$!
wait_until 'grep -q "old copy" log' 40
expect_end 137 KILL
"$PROGRAM" "$@" >> log 2> err
sleep 1
[ "$(tail -n 1 log)" = 'start 2' ]

use_strace
command -v cc > /dev/null || skip "there's no C compiler"

# Its main thread ends, so that it looks like a zombie while it works on.
cc -pthread -o threaded -x c - <<'END'
#include <pthread.h>
#include <unistd.h>
void *work(void *_) { sleep(8); return 0; }
int main() { pthread_t t; pthread_create(&t, 0, work, 0); pthread_exit(0); }
END

# job LAST HELPER...: its start number LAST leaves a lock with the helper, and those before it fail.
cat > job <<'END'
exec 9> lock
flock -n 9 || exit 9
if [ -e ready ]; then exit 0; fi
[ "$LIDWATCH_START" = "$1" ] || exit 1
shift
"$@" &
exec 9>&-
sleep 0.2
echo "$(cut -d ' ' -f 4 /proc/$PPID/stat) $PPID" > ready
[ -z "${ENDS:-}" ] || exit 0
wait
END

# check WHEN LAST HELPER...: killing the job's processes takes about a second.
check() {
  when=$1
  shift
  set -- --resume run --retry 1 sh ../job "$@"
  launcher= slow='-e inject=kill,pidfd_send_signal:delay_enter=0.2s:when=1..5'
  [ "$when" != unsaved ] || slow="$slow -e inject=/^rename:delay_enter=2s"
  [ "$when" != lingering ] || export ENDS=yes
  strace -f -o /dev/null $slow "$PROGRAM" "$@" 2> first &
  wait_until '[ -s ready ]' 30
  read -r lidwatch tracker < ready
  [ "$when" = unsaved ] || sleep 1

  if [ "$when" = untracked ]; then
    # Lidwatch is paused first, so that it can't note what happened.
    kill -STOP "$lidwatch"
    kill -KILL "$tracker" "$lidwatch"
    flock -w 20 run true
    expect_exit 126 "$@"
    flock -w 20 lock true
  else
    kill -KILL "$lidwatch"
    flock -w 20 run true
  fi

  expect_exit 0 "$@"
  expect_no_text err 'code 9'
  wait
}

# Wherever the helper is, and whenever lidwatch is killed, the new copy finds the lock free.
for last in 1 2; do
  for when in saved lingering unsaved untracked; do
    for how in '' 'timeout 1h' setsid; do beside check $when $last $how sleep 8; done
  done
  beside check saved $last env -i setsid sleep 8
  beside check untracked $last env -i sleep 8
  beside check untracked $last ../threaded
  expect_all_to_pass
done
