#!/bin/sh
# A real program that waits differently in one part of the recording.
set -eu
. "$(dirname "$0")/common.sh"

cp "$(dirname "$0")/stage.bash" .
for _ in $(seq 100); do printf 0123456789; done > recording
stage() {
  "$PROGRAM" -i recording --arrivals 16 --rounds 2 --settle 100ms --watch 200ms bash stage.bash "$@"
}

expect_exit 1 stage 0 1 :
expect_match out '^bash +spins endlessly '
expect_match out '^bash keeps running .* before the first byte'

expect_exit 1 stage 0 1 'sleep 0.02'
expect_match out '^bash +polls '
expect_match out '^bash wakes .* before the first byte'

expect_exit 0 stage 0 0 :
expect_match out '^bash +sleeps '

# Its startup, of a few milliseconds, isn't swollen by the 100 ms that it spins while it settles.
expect_exit 1 stage 0 250 :
expect_match out '^bash +spins endlessly +(0|[0-9.]+ us|1?[0-9]\.[0-9]+ ms) '
expect_match out '^bash keeps running .* before the first byte'

expect_exit 1 stage 750 2000 :
expect_match out '^bash +spins endlessly '
expect_match out '^bash keeps running .* after (7[5-9]|[89][0-9])[0-9] bytes'
