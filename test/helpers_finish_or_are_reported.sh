#!/bin/sh
# Checks what becomes of the helpers that are still at work when the job's first process ends.
set -eu
. "$(dirname "$0")/common.sh"

row='ended the helpers that the job left running'

expect_exit 0 bash -c 'exec > >(gzip > log.gz); seq 200000'
[ "$(gzip -dc log.gz | wc -l)" = 200000 ]
expect_no_text err "$row"

expect_exit 0 sh -c '(sleep 1; echo uploaded) & echo made'
expect_output 'made\nuploaded'

expect_exit 3 --retry 1 sh -c '(sleep 1; echo "logged $LIDWATCH_START") &
  echo "start $LIDWATCH_START"; exit 3'
expect_output 'start 1\nlogged 1\nstart 2\nlogged 2'
expect_text err retry

expect_exit 0 --grace 3s sh -c '(sleep 1; echo early; sleep 7; echo late) & echo made'
expect_output 'made\nearly'
expect_text err "$row"

# A stop doesn't wait for them.
expect_exit 124 --awake 1s sh -c '(sleep 5; echo late) & echo made'
expect_output made
expect_text err stopped

# helper SECONDS: works for that long, and notes what becomes of it. Tidying up takes a while too.
cat > helper <<'END'
trap 'echo asked; sleep 0.5; echo tidied; exit' TERM
touch ready
if sleep "$1"; then echo finished; else sleep 1; fi
END

# check HOW END CODE SECONDS: the job starts that helper, and then ends by the command END.
check() {
  job="$1 sh ../helper $4 & until [ -e ready ]; do sleep 0.1; done; $2"
  expect_exit "$3" --grace 4s --resume run sh -c "$job"
  if [ "$4" = 1 ]; then
    expect_output finished
    expect_no_text err "$row"
  else
    expect_output 'asked\ntidied'
    [ "$(grep -c "$row" err)" = 1 ]
  fi
}

# Wherever a helper is and however the job ends, it either finishes undisturbed or is reported.
for seconds in 1 60; do
  for how in '' setsid 'setsid -f' 'env -i'; do
    beside check "$how" 'exit 0' 0 $seconds
    beside check "$how" 'exit 3' 3 $seconds
    beside check "$how" 'kill -KILL $$' 137 $seconds
  done
  expect_all_to_pass
done

# Nor does a restart or a signal wait for them, and each gives them the grace to tidy up.
job='echo "start $LIDWATCH_START"; [ $LIDWATCH_START = 2 ] || setsid sh helper 30 &'
expect_exit 0 --grace 1m --awake 2s=restart sh -c "$job"
expect_output 'start 1\nasked\ntidied\nstart 2'

rm ready
start_lidwatch --grace 1m sh -c "$job"
wait_for_file ready
expect_end 143 TERM
expect_output 'start 1\nasked\ntidied'

# A refresh leaves them alone, and the job ends as soon as they have.
expect_exit 0 --grace 1h --awake 0.5s=refresh --awake 30s sh -c 'sh helper 2 &'
expect_output finished
