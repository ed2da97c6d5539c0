#!/bin/sh
# A real helper, alone and fed through another program.
set -eu
. "$(dirname "$0")/common.sh"

cp "$(dirname "$0")/after_read.py" helper.py
use_python_itself
for _ in $(seq 100); do printf 0123456789; done > recording
bdn() { "$PROGRAM" -i recording --arrivals 16 --rounds 2 --settle 100ms --watch 200ms "$@"; }

expect_exit 3 bdn bash -c 'cat | python3 -S helper.py work'
expect_match out '^python3 is undecided.* about [0-9.]+ ms .*fed through another program.*Study it alone'

expect_exit 0 bdn python3 -S helper.py work
expect_match out '^python3 +sleeps '

expect_exit 1 bdn bash -c 'cat | python3 -S helper.py endless'
expect_match out '^python3 +spins endlessly '

# A wrapper script passes the pipe itself on.
expect_exit 1 bdn bash -c 'python3 -S helper.py brief; exit 0'
expect_match out '^python3 +spins briefly '
