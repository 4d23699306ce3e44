#!/bin/sh
# Runs the built program, $PROGRAM, on real processes. It starts in an empty folder.
set -eu

# Runs lidwatch, saves what it prints in the files out and err, and checks its exit code.
expect_exit() {
  expected_code=$1
  shift
  code=0
  "$PROGRAM" "$@" > out 2> err || code=$?
  if [ "$code" != "$expected_code" ]; then
    echo "$*: expected exit code $expected_code, but got $code: $(cat err)"
    exit 1
  fi
}

expect_text() {
  grep -qF -- "$2" "$1" || { echo "expected '$2' in $1, but got: $(cat "$1")"; exit 1; }
}

expect_gone() {
  if kill -0 "$(cat "$1")" 2> /dev/null; then echo "the process in $1 is still running"; exit 1; fi
}

# The job's output and exit code pass through, and it gets no input.
echo unread | expect_exit 3 sh -c 'echo "got [$(cat)]"; echo trouble >&2; exit 3'
expect_text out 'got []'
expect_text err trouble
expect_exit 137 sh -c 'kill -KILL $$'
expect_exit 127 ./absent
expect_exit 126 ./out

# Nothing that the job started outlives it.
expect_exit 0 sh -c 'setsid sleep 60 & echo $! > helper'
expect_gone helper

expect_exit 0 --help
expect_text out usage
