#!/bin/sh
# Checks what becomes of the helpers that are still at work when the job's first process ends.
set -eu
. "$(dirname "$0")/helpers.sh"

row='ended the helpers that the job left running'

expect_exit 0 bash -c 'exec > >(gzip > log.gz); seq 200000'
[ "$(gzip -dc log.gz | wc -l)" = 200000 ]
expect_no_text err "$row"

expect_exit 0 sh -c '(sleep 1; echo uploaded) & echo made'
expect_output 'made\nuploaded'

expect_exit 3 --retry 1 sh -c '(sleep 1; echo "logged $LIDWATCH_START") &
  echo "start $LIDWATCH_START"; exit 3'
expect_output 'start 1\nlogged 1\nstart 2\nlogged 2'
expect_text err retry

expect_exit 0 --grace 3s sh -c '(sleep 1; echo early; sleep 7; echo late) & echo made'
expect_output 'made\nearly'
expect_text err "$row"

# A stop doesn't wait for them.
expect_exit 124 --awake 1s sh -c '(sleep 5; echo late) & echo made'
expect_output made
expect_text err stopped
