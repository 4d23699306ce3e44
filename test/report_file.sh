#!/bin/sh
# Checks which files --report may replace.
set -eu
. "$(dirname "$0")/common.sh"

# FILE was forgotten, so the job's own name is taken for it.
echo 'echo mapped' > job.sh
expect_exit 125 --resume run --report job.sh north
expect_output ''
expect_text err job.sh
[ ! -e run ]
expect_exit 0 sh job.sh
expect_output mapped

# An earlier report is replaced.
printf 'Job:     maps south\nResult:  the job exited with code 3\n' > night.txt
expect_exit 0 --report night.txt echo mapped
expect_output mapped
expect_exit 0 head -n 2 night.txt
expect_output 'Job:     echo mapped\nResult:  the job exited with code 0'

# A file is kept under any name, even one that passes through /dev.
ln -s job.sh link
ln job.sh twin
for name in link twin "/dev/..$PWD/job.sh" "/dev/shm/../..$PWD/job.sh" /dev/fd/7/job.sh; do
  expect_exit 125 --report "$name" echo started 7< .
  expect_output ''
  expect_text job.sh 'echo mapped'
done

# A stream is added to, whatever file is behind it.
for name in /dev/stdout /dev/stderr /dev/fd/5 //dev/./stdout; do
  echo yesterday > log
  "$PROGRAM" --report $name true >> log 2>> log 5>> log
  [ "$(head -n 1 log)" = yesterday ]
  expect_text log 'Result:  the job exited with code 0'
done

# A huge file is refused without being read, and a report is known however long its first line is.
truncate -s 100G huge
expect_exit 125 --report huge true
rm huge
for _ in 1 2; do expect_exit 0 --report long true $(seq 100000); done
