#!/bin/sh
# Checks which files --report may replace.
set -eu
. "$(dirname "$0")/helpers.sh"

# FILE was forgotten, so the job's own name is taken for it.
echo 'echo mapped' > job.sh
expect_exit 125 --resume run --report job.sh north
expect_output ''
expect_text err job.sh
[ ! -e run ]
expect_exit 0 sh job.sh
expect_output mapped
