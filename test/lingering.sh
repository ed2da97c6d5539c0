#!/bin/sh
# Real helpers that wake many times just after a read.
set -eu
. "$(dirname "$0")/common.sh"

cp "$(dirname "$0")/after_read.py" helper.py
use_python_itself
for _ in $(seq 100); do printf 0123456789; done > recording
bdn() { "$PROGRAM" -i recording --arrivals 16 --rounds 2 --settle 100ms --watch 200ms "$@"; }

expect_exit 1 bdn python3 -S helper.py linger
expect_match out '^python3 +polls .* 0 +0\.0$'
expect_match out '^python3 keeps waking for a while when its input runs out, and then sleeps.* about [0-9]+ times'

expect_exit 0 bdn python3 -S helper.py naps
expect_match out '^python3 +sleeps '

expect_exit 3 bdn bash -c 'cat | python3 -S helper.py linger'
expect_match out '^python3 is undecided.* about [0-9]+ times.*fed through another program.*Study it alone'
