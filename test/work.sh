#!/bin/sh
# Real programs that sleep, and whose costs are known.
set -eu
. "$(dirname "$0")/common.sh"

cc -O2 -pthread -o helper "$(dirname "$0")/helper.c"
head -c 5000 /dev/urandom > recording
bdn() { "$PROGRAM" -i recording --arrivals 16 --rounds 2 --settle 200ms --watch 600ms "$@"; }

# It takes 200 ms to start, and then 20 us a byte and 4 ms a read.
expect_exit 0 bdn --trials ./helper decode
expect_match out '^helper +sleeps +(19|20). ms +(19|20)\.. us +[34]\... ms +0 +0\.0$'
expect_match out '^helper +stall +2 '

# Its decoder is busy for long after the pipe is empty.
expect_exit 0 bdn ./helper read-ahead
expect_match out '^helper/decoder +sleeps '
