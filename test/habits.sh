#!/bin/sh
# Real programs whose habits are known.
set -eu
. "$(dirname "$0")/common.sh"

cc -O2 -pthread -o helper "$(dirname "$0")/helper.c"
head -c 5000 /dev/urandom > recording
bdn() { "$PROGRAM" -i recording --arrivals 16 --rounds 2 --settle 200ms --watch 600ms "$@"; }

expect_exit 1 bdn ./helper nap
expect_match out '^helper +polls '

expect_exit 1 bdn ./helper spin
expect_match out '^helper +spins endlessly '

expect_exit 1 bdn ./helper spin-briefly
expect_match out '^helper +spins briefly '

# Threads are told apart, even behind a wrapper script.
expect_exit 1 bdn sh -c './helper mixed; true'
expect_match out '^sh +sleeps '
expect_match out '^helper +sleeps '
expect_match out '^helper/button +polls '
expect_match out '^helper/usb +spins endlessly '
if grep -qE 'before the first byte|after [0-9,]+ bytes' out; then cat out; exit 1; fi
