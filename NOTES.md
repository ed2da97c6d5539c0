# Notes

## Open questions about the spec

- Should a helper that never exits at the end of its input be studied? It's refused, because only its
  exit shows that its work is done. Until then, an endless spin looks just like a long backlog.

## Rules that always hold

1. Every trial gives my program exactly the same bytes, in the same order.
2. Work on input that is still queued is never counted as idle spinning. That includes input that the
   program has read into its own buffers and not yet worked through.
3. A thread is classified only when repeated trials agree. Every round has to give the same answer, and
   there are at least two rounds. A majority isn't enough.
4. What my program spends on starting up is kept apart from what it spends on input and on waiting.
5. A thread that keeps running while there is nothing to read is never said to sleep.
6. When the tool ends, nothing that it started is left running.

## Other rules

- The pipe is the program's standard input, so a helper that wants a device's name can be given
  /dev/stdin.
- A recording needs two more bytes than `--arrivals`. It's read into memory once, and may be a pipe.
- Any exit code of the program is accepted, but the study stops if two trials end differently.
- The next bytes are only sent once the pipe is empty. So a program that won't read until a whole
  record is queued runs into `--patience`.
- Threads are matched between trials by their process's name, their own name, and the order in which
  namesakes appeared. Namesakes are shown as `name #2`.
- A thread gets a row only if, in every trial, it was alive just before the last arrival and all
  through any watch. The rest are summed in one line. If they ran during a watch, the exit code isn't 0.
- A thread that both polls and spins briefly is said to poll, and its explanation mentions the spin.
- When the program exits, any processes that it leaves behind are killed.
- Progress is shown on standard error, if that's a terminal.
