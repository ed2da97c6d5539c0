#!/bin/sh
# Real programs whose threads and processes come and go.
set -eu
. "$(dirname "$0")/common.sh"

cc -O2 -pthread -o helper "$(dirname "$0")/helper.c"
head -c 5000 /dev/urandom > recording
bdn() { "$PROGRAM" -i recording --arrivals 16 --rounds 2 --settle 200ms --watch 200ms "$@"; }

# Each wait has a new thread, which spins briefly.
expect_exit 3 bdn ./helper delegate
expect_match out '^Short-lived threads ran'

# The shell polls, and then replaces itself with another program.
expect_exit 1 bdn bash -c '
  while read -t 0.02 -N 100; (($? == 0 || $? > 128)); do :; done; exec sleep 0.05'
expect_match out '^bash +polls '

# tee exits as soon as the input ends, while the helper still has most of it to work through.
expect_exit 0 bdn bash -c 'exec tee >(exec ./helper grind)'
expect_match out '^helper +sleeps '

# One that spins from launch isn't waited for.
expect_exit 1 bdn sh -c 'while :; do :; done & exec cat'
expect_match out '^sh +spins endlessly '

# One that only starts to spin later can't be told from a backlog.
expect_exit 2 bdn --patience 1s bash -c 'exec tee >(while read -r; do :; done; while :; do :; done)'
expect_match err 'left a process behind that was still busy 1s after the input ended'
