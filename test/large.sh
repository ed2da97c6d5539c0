#!/bin/sh
# A recording the size of a colour A4 scan at 600 dpi, and a program with thousands of children.
set -eu
. "$(dirname "$0")/common.sh"

cc -O2 -pthread -o helper "$(dirname "$0")/helper.c"
bdn() { "$PROGRAM" -i recording --arrivals 16 --rounds 2 --settle 200ms --watch 600ms "$@"; }

head -c 100000000 /dev/zero > recording
expect_exit 0 bdn ./helper bulk
expect_match out '^Replayed 100,000,000 bytes'
expect_match out '^helper +sleeps +[0-9.]+( .s)? +[4-6]\... ns '

# Processes keep vanishing while they're being sampled.
seq 1000 > recording
expect_exit 1 bdn sh -c 'while :; do /bin/true; done & cat; kill $!'
expect_match out '^sh #2 +polls '
expect_match out '^cat +sleeps '
