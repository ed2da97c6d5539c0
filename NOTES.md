# Notes

## Open questions about the spec

- Should a helper that never exits at the end of its input be studied? It's refused, because only its
  exit shows that its work is done. Until then, an endless spin looks just like a long backlog. It stays
  refused for now. So is one that leaves behind a process that starts to spin after `--settle` and never stops.
- Is rule 11's limit in a recording over 64 KiB acceptable? There a sleeping Node script's wake-ups vary by
  hundreds from trial to trial, so what the input causes is estimated with a margin. A thread whose exit, or
  whose work on 64 KiB, wakes it many times can hide about as many more in each long wait. Without the margin,
  such a script could be undecided.

## Rules that always hold

1. Every trial gives my program exactly the same bytes, in the same order.
2. Work on input that is still queued is never counted as idle spinning. That includes input that the program
   has read into its own buffers and not yet worked through. The limit is batching inside one process: if a
   process that has the pipe open does less work when it's behind, the difference looks like a spin.
3. A thread is classified only when repeated trials agree. Every round has to give the same answer, and
   there are at least two rounds. A majority isn't enough.
4. What my program spends on starting up is kept apart from what it spends on input and on waiting.
5. A thread that keeps running while there is nothing to read is never said to sleep.
6. When the tool ends, nothing that it started is left running.
7. A thread that keeps running while it waits for its first byte is never said to sleep.
8. A thread that was seen to spin endlessly anywhere is never said to spin briefly.
9. What my program spends on starting up is never called spinning, so long as it comes before the first read,
   or some trial sees the end of it. With the default options, that leaves out background work of more than
   about 5.5 s from launch, or 3 s from the first bytes, and work that only begins once the middle stall is
   over.
10. A thread that's fed through another program is never said to spin briefly.
11. A thread that wakes ten times in every long wait, beyond what its input causes, is never said to sleep.

## Other rules

- The pipe is the program's standard input, so a helper that wants a device's name can be given
  /dev/stdin.
- A recording needs two more bytes than `--arrivals`. It's read into memory once, and may be a pipe.
- Any exit code of the program is accepted, but the study stops if two trials end differently.
- The next bytes are only sent once the pipe is empty. So a program that won't read until a whole
  record is queued runs into `--patience`.
- Threads are matched between trials by their process's name, their own name, and the order in which
  namesakes appeared. Namesakes are shown as `name #2`. The names are those that they had when the input
  ended.
- A thread gets a row only if it was alive just before the last arrival in every trial, and all through one
  stall's watch in every round. The rest, such as one that lives for one stage, are summed in one line. If
  they ran during a watch or a glance, the exit code isn't 0. Exiting counts as running, even for a timer that
  slept until then. Nor is it 0 if, in every round, the gaps cost them together as much as a brief spin would,
  or if one that lasted through a survey polled for a while or got busy in each of its long waits.
- Polling for a while ranks as polling, but a thread that also polls through a watch is described by that.
  It's undecided if it ran all through a glance, or did more than wake once in the second half of a watch
  without polling through it.
- A thread that gets busy late in every long wait keeps its verdict if it also polls or spins briefly.
- An undecided thread is only said to be fed through another program, or to get busy once its input has
  paused, if every round found that.
- A wait that fits no habit ranks between polling and a brief spin. So a thread with one is undecided,
  unless it polls or spins endlessly elsewhere.
- If a thread's worst habit is seen in several places but not in all, the earliest stall is named.
  Polling at least four times as often counts as waiting differently.
- A thread that the first bytes start has no wait before them, so that isn't held to be a difference.
- A thread that's active in the survey, but not in the stall that follows it up, isn't said to sleep. If it
  ran all through a glance, it isn't said to spin briefly either.
- A helper that waits in the same way throughout takes at most twice as long as its burst, stream, slow,
  drip and stall trials. A spin that outlasts `--settle`, or wake-ups in bunches, can make it look as if
  it didn't.
- Startup may rest and then resume after `--settle`. So what seems a spin is undecided if no trial cost
  much more than one that saw the thread finish, unless the drip wasted over twice what the stall did.
- A long spin in one short stage is undecided if it could be one piece of startup.
- Runs don't grow to see whether loading ends, and nor does the survey to see more. So what falls between its
  glances may be cleared, or an endless spin there called brief.
- A spin that's small beside the work is cleared, since a processor that has rested can slow the work by as
  much.
- A thread that both polls and spins briefly is said to poll, and its explanation mentions the spin, unless
  it's fed through another program. If it only polls for a while, the spin has to cost more than the wake-ups
  in the gaps do.
- When the program exits, the processes that it leaves behind are killed as soon as none of those that lasted
  is running. One that's still running after `--patience` stops the study. One that ran all through `--settle`
  isn't waited for.
- Progress is shown on standard error, if that's a terminal.
