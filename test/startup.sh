#!/bin/sh
# A real program that has one piece of work to do at launch.
set -eu
. "$(dirname "$0")/common.sh"

cp "$(dirname "$0")/load.py" .
for _ in $(seq 100); do printf 0123456789; done > recording
bdn() { "$PROGRAM" -i recording --arrivals 16 --rounds 2 --watch 200ms "$@"; }

expect_exit 3 bdn --settle 200ms python3 -S load.py 0.38 background
expect_match out '^python3/python3 is undecided .*--settle'

expect_exit 0 bdn --settle 200ms python3 -S load.py 0.05 background
expect_match out '^python3/python3 +sleeps '

expect_exit 0 bdn --settle 50ms python3 -S load.py 0.15 main
expect_match out '^python3 +sleeps '

# A thread that only lives until the first byte has no row, but the program isn't cleared.
cc -O2 -pthread -o helper "$(dirname "$0")/helper.c"
expect_exit 3 bdn --settle 200ms ./helper lamp
expect_match out '^Short-lived threads ran'

# Startup that is resting when --settle ends isn't a brief spin.
expect_exit 3 bdn --settle 200ms ./helper warm-up
expect_match out '^helper/calibrate +undecided '
