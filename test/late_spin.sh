#!/bin/sh
# A real helper that blocks at first, and spins if nothing comes.
set -eu
. "$(dirname "$0")/common.sh"

cp "$(dirname "$0")/after_read.py" helper.py
use_python_itself
for _ in $(seq 100); do printf 0123456789; done > recording
bdn() { "$PROGRAM" -i recording --arrivals 16 --rounds 2 --settle 150ms --watch 200ms "$@"; }

# It spins for 40 ms.
expect_exit 3 bdn python3 -S helper.py late
expect_match out '^python3 is undecided.* gets busy once its input has paused, for about [34][0-9]\.[0-9] ms'
