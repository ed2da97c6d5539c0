# Busy Doing Nothing

`bdn` finds out why a program keeps a Linux laptop's fan running while it waits for data. It replays
one recorded input into the program's standard input at several speeds, samples each thread's running
time and context switches, and separates work from waiting by how they respond.

    stet release -o out/bdn

    cc -O2 -pthread -o out/helper test/helper.c    # a sample with bad habits
    seq 100000 > out/recording
    out/bdn -i out/recording out/helper mixed

That takes about 20 seconds, and prints something like this:

    Replayed 588,895 bytes in 3 rounds of 5 trials. Each time, the program exited with code 0.

    thread         verdict          startup  per byte  per arrival  per idle second  wake-ups/s
    helper         sleeps            604 us   0.44 ns       123 ns                0         0.0
    helper/button  polls            37.6 us   0.01 ns       447 ns          1.21 ms        49.4
    helper/usb     spins endlessly   100 us   2.07 ns      63.4 us           1.00 s         0.0

    helper/button wakes about every 20.2 ms with nothing to read, using 0.12% of a processor.
    helper/usb keeps running with nothing to read, using 100.00% of a processor.
    Outside this table, short-lived threads and exiting took 907 us a trial.

| Verdict | With nothing to read, the thread |
|-|-|
| sleeps | doesn't run at all |
| polls | keeps waking up and going back to sleep |
| spins endlessly | never sleeps, or runs at least 90% of the time |
| spins briefly | stays busy for a while, and then sleeps |
| undecided | fits none of those, or the rounds disagreed |

It exits with 0 if every thread sleeps, 1 if any polls or spins, 2 if the trials couldn't be run and
3 if it can't tell. `--trials` lists the measurements, and `--help` has the other options, which go
before the program's name.

The program has to read all its input, and exit when that ends. It's run 15 times, with its output
discarded. If it wants a device's name, give it /dev/stdin. Its child processes are studied too.

## How it works

Each round has five trials. A pause only begins once the program has emptied the pipe.

| Trial | Arrivals | Pauses | What it shows |
|-|-|-|-|
| burst, stream | 8, 64 | none | the costs per byte and per arrival |
| slow, drip | 8, 64 | a gap of 20 ms or more between arrivals | a spin, which adds to every gap |
| stall | 8 | one, which outlasts any backlog and ends with a 2 s watch | the cost per idle second, and wake-ups |

An empty pipe isn't enough to call a thread idle, since it may have read ahead. So time only counts
as waiting if the pipe was empty *and* the same input cost that much less with no pauses. Startup is
measured first, on the opening bytes and for `--settle` afterward. Each round is fitted and judged by
itself, and the table shows the medians.

## What it can't see

- A spin under 0.5 ms, or one that adds less than a third to a thread's work, is reported as sleeping.
- A poll slower than half of `--watch` is undecided, and one slower than all of it may be missed.
- Whatever a thread does while input is queued, or after it ends, is counted as work. So a thread that
  only ever spins still shows some cost per byte.
- Work that's only done when input pauses looks like a spin. So does work that the program batches
  when it's behind, or abandons when it exits.
- Startup that goes on in the background for longer than `--settle` is no longer seen as startup.

## What's proved, and what's only tested

Proved, for any recording and any measurements:

- A trial that completes has written exactly the recording, in order, and all trials get the same one.
- Time is only charged as idle if the pipe has been seen empty since the last write. A thread's account
  adds up to its last reading, and what's charged to startup is charged to nothing else.
- The time that's counted as waiting is no more than was charged as idle, and leaves at least what the
  input cost with no pauses. A thread is only said to spin if pauses made it cost more.
- A thread isn't said to sleep if its account shows that it ran, woke or was runnable in the watch.
- A thread is classified only when there are two or more rounds and they all find the same habit.

Only tested, against a simulated helper with known costs and against real programs: the pipe itself,
reading /proc, posting readings to the right accounts, matching threads and trials with each other,
where startup ends, the fitted costs, the thresholds between habits, printing the report, and that no
process is left running.
