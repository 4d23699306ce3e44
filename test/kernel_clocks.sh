#!/bin/sh
# Checks that the built program reads the right kernel clocks, by shifting what they tell it.
set -eu
. "$(dirname "$0")/common.sh"

use_shifted_clocks

# job ASLEEP SET_BY: shifts the clocks by those seconds, and works for 4 more. Started again, it
# finishes at once.
cat > job <<'END'
if [ -e shift ]; then echo "started again"; exit 0; fi
trap 'echo refreshed' HUP
sleep 0.5
echo "$1 $2" > next && mv next shift
sleep 4
END

# The nanoseconds between two clocks can move a length's last digit.
expect_sleep() { grep -qE "asleep for ($1|$2 59m 59.9s|$1 0.1s)\$" err || { cat err; exit 1; }; }

expect_exit 0 --awake 1m --after-sleep 1h=refresh sh job 7200 0
expect_sleep 2h 1h
expect_text out refreshed
expect_no_text err 'the calendar was set'

rm shift
expect_exit 0 --elapsed 1m --after-sleep 1s=stop sh job 0 86400
expect_text err 'the calendar was set forward'
expect_no_text err 'asleep for'

rm shift
expect_exit 124 --elapsed 2s sh job 0 -86400
expect_text err 'the calendar was set back'

rm shift
expect_exit 0 --elapsed 1h=refresh --after-sleep 2h=restart --elapsed 8h sh job 10800 0
expect_text out 'started again'
expect_no_text out refreshed

rm shift
expect_exit 124 --elapsed 1h=refresh --after-sleep 2h=restart --elapsed 8h sh job 32400 -32400
expect_sleep 9h 8h
expect_no_text out 'started again'
expect_no_text out refreshed

# carry_on BEFORE AFTER CODE: cuts a run off under one shift, and carries it on under another.
carry_on() {
  rm -f run
  rules='--awake 1m --elapsed 8h --after-sleep 1s=stop'
  copier='[ $LIDWATCH_START = 2 ] || cp run cut'
  echo "$1" > shift
  expect_exit 0 --resume run $rules sh -c "$copier"
  echo "$2" > shift
  expect_exit "$3" --resume cut $rules sh -c "$copier"
}

carry_on '0 0' '3600 86400 3600' 0
expect_text err 'off for 2h'
expect_text err 'the calendar was set forward'

carry_on '0 0' '32400 -32400' 124
expect_text err 'stopped, because the elapsed limit'

# The clocks have gone back, as they do at a boot.
carry_on '3600 0' '0 90000' 0
expect_text err 'off, and the laptop booted: the calendar moved forward by 1d'
expect_text err ', 0:00:00.0 off'
