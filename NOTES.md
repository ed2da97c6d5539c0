# Notes

## Open questions about the spec

- SPEC.md doesn't say how the program gets the pipe. It is the program's standard input, so a helper
  that wants a device's name can be given /dev/stdin.
- SPEC.md doesn't say how far trials have to agree. Every round has to give the same answer, and
  there are at least two rounds. A majority isn't enough.
- "Still queued" could mean just the pipe. It is taken to include input that the program has read
  into its own buffers and not yet worked through.

## Rules that always hold

1. Every trial gives my program exactly the same bytes, in the same order.
2. Work on input that is still queued is never counted as idle spinning.
3. A thread is classified only when repeated trials agree.
4. What my program spends on starting up is kept apart from what it spends on input and on waiting.
5. A thread that keeps running while there is nothing to read is never said to sleep.
6. When the tool ends, nothing that it started is left running.
