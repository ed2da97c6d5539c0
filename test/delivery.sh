#!/bin/sh
# What real programs are given, and what happens when they don't take it.
set -eu
. "$(dirname "$0")/common.sh"

bdn() { "$PROGRAM" -i recording --arrivals 16 --rounds 2 --settle 100ms --watch 200ms "$@"; }

# Waits for the process whose ID is in a file to be gone.
expect_gone() {
  for _ in $(seq 100); do
    [ -e "/proc/$(cat "$1")" ] || return 0
    sleep 0.1
  done
  echo "the process in $1 was left running"
  exit 1
}

# Arrivals are larger than the pipe here, and the first trial spoils the file.
head -c 3000001 /dev/urandom > recording
cksum < recording > expected
expect_exit 0 bdn sh -c 'echo spoiled > recording; cksum >> sums'
[ "$(wc -l < sums)" = 12 ]
sort -u sums | diff expected -

seq 1000 > recording

# The program's input is an ordinary blocking pipe, and its output isn't shown.
expect_exit 0 bdn sh -c 'grep flags /proc/self/fdinfo/0 > flags; exec cat /dev/stdin'
expect_match flags '^flags:.0+$'
if grep -qx 1000 out; then exit 1; fi

expect_exit 2 bdn ./absent
expect_match err "can't start the program"

expect_exit 2 bdn --show-errors sh -c 'echo no scanner >&2; exit 7'
expect_match err '^no scanner$'
expect_match err 'exited with code 7 before it had read all its input'

expect_exit 2 bdn sh -c 'cat; mkdir once'
expect_match err 'exited with code 0 in one trial, but exited with code 1 in another'

expect_exit 2 bdn --patience 1s sh -c 'setsid sleep 60 & echo $! > orphan; sleep 60'
expect_match err 'left its input unread for 1s'
expect_gone orphan

expect_exit 2 bdn --patience 1s sh -c 'echo $$ > stuck; cat; exec sleep 60'
expect_match err 'still running 1s after its input ended, and has to exit'
expect_gone stuck

# What the program leaves behind is gone before the next trial, and the last is gone at the end.
expect_exit 0 bdn sh -c '
  if [ -e left ] && [ -e "/proc/$(cat left)" ]; then touch outlived; fi
  setsid sleep 60 & echo $! > left
  exec cat'
[ ! -e outlived ]
expect_gone left

# Even if the tool is killed, the program's own children don't outlive it, whatever they ignore.
for signal in KILL TERM HUP; do
  rm -f child
  "$PROGRAM" -i recording sh -c '
    trap "" TERM HUP
    setsid sleep 60 & echo $! > child.new; mv child.new child; wait' &
  for _ in $(seq 100); do [ -e child ] || sleep 0.1; done
  [ -e "/proc/$(cat child)" ]
  kill -s $signal $!
  expect_gone child
done
