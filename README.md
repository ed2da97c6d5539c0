# Busy Doing Nothing

`bdn` finds out why a program keeps a Linux laptop's fan running while it waits for data. It replays
one recorded input into the program's standard input at several speeds, samples each thread's running
time and context switches, and separates work from waiting by how they respond.

    stet release -o out/bdn

    cc -O2 -pthread -o out/helper test/helper.c    # a sample with bad habits
    seq 100000 > out/recording
    out/bdn -i out/recording out/helper mixed

That takes about 40 seconds, and prints something like this:

    Replayed 588,895 bytes in 3 rounds of 6 trials. Each time, the program exited with code 0.

    thread         verdict          startup  per byte  per arrival  per idle second  wake-ups/s
    helper         sleeps            604 us   0.44 ns       123 ns                0         0.0
    helper/button  polls            37.6 us   0.01 ns       447 ns          1.21 ms        49.4
    helper/usb     spins endlessly   100 us   2.07 ns      63.4 us           1.00 s         0.0

    helper/button wakes about every 20.2 ms with nothing to read, using 0.12% of a processor.
    helper/usb keeps running with nothing to read, using 100.00% of a processor.
    Outside this table, short-lived threads and exiting took 907 us a trial.

| Verdict | With nothing to read, the thread |
|-|-|
| sleeps | doesn't run at all |
| polls | keeps waking up and going back to sleep, for good or for a while |
| spins endlessly | never sleeps, or runs at least 90% of the time |
| spins briefly | stays busy for a while, and then sleeps |
| undecided | fits none of those, or only gets busy once its input has paused, or the rounds disagreed, or its startup outlasted `--settle` |

A thread that waits differently in different places gets the worst of its verdicts: spins endlessly, then
polls, then spins briefly. If it spins endlessly or polls for good, its explanation says where, as in "before
the first byte" or "after 32,121 bytes", and its idle figures come from that wait.

A thread whose process doesn't have the replayed pipe open is fed through another program, as in `cat |
helper`. With no gaps its input piles up and takes fewer reads, so work can look like a brief spin. Where it
would be said to spin briefly, or to poll for a while, it's undecided, so study it alone.

It exits with 0 if every thread sleeps, 1 if any polls or spins, 2 if the trials couldn't be run and
3 if it can't tell. `--trials` lists the measurements, and `--help` has the other options, which go
before the program's name.

The program has to read all its input, and exit when that ends. It's run 18 times, or more if it
waits in stages, with its output discarded. If it wants a device's name, give it /dev/stdin, which it has
to open only for reading. Its child processes are studied too.

## How it works

Each round has six trials. A pause only begins once the program has emptied the pipe.

| Trial | Arrivals | Pauses | What it shows |
|-|-|-|-|
| burst, stream | 8, 64 | none | the costs per byte and per arrival |
| slow, drip | 8, 64 | a gap of 20 ms or more between arrivals | a spin, which adds to every gap |
| stall | 8 | one in the middle, which outlasts any backlog and ends with a 2 s watch | the cost per idle second, and wake-ups |
| survey | 5 | a 2 s watch before the first byte, and before each arrival a rest and then a 160 ms glance | where a thread waits differently |

A place that stands out in the survey gets a stall of its own, with a gapless twin, and is judged like
the middle. The watch before the first byte begins after twice the time that the program took to start
reading in the other trials, and `--settle`.

The middle stall and the survey's last four rests are the *long waits*, each of `--settle` or more. A thread
polls for a while if it wakes repeatedly in every one, beyond what the same input causes with no pause. Its
idle columns still come from the watch, so they may be 0. If every long wait costs processor time that the
gaps don't show, that may be a spin that begins late, or work that's put off until input pauses, so the thread
is undecided. Neither kind of waiting is shown as startup.

An empty pipe isn't enough to call a thread idle, since it may have read ahead. So time only counts
as waiting if the pipe was empty *and* the same input cost that much less with no pauses. Startup is
measured first, on the opening bytes and for `--settle` afterward. Each round is fitted and judged by
itself, and the table shows the medians.

## What it can't see

- A spin under 0.5 ms, or one that adds less than a third to a thread's work, is reported as sleeping.
  Sampling takes time too, so with 200 threads a spin of 1 ms can be missed, and a longer one looks shorter.
- Polling for a while is found from ten wake-ups in every long wait. Fewer may be reported as sleeping. So may
  polling that some long wait lacks, or that's over before a sample can be taken. If it goes on long past
  `--settle`, it may be undecided until you raise that.
- In a recording over 64 KiB, the wake-ups that work causes vary from trial to trial, so they're taken from
  the end of the survey. Polling for a while can then be missed if it adds fewer wake-ups than exiting and the
  work on 64 KiB cause. Naps that stop just before the end of such a recording can be taken for it.
- A spin that only begins once the thread has waited for longer than a gap is found if every long wait costs
  20 ms or more, and a third of the work on a fifth of the recording. Otherwise, if it ends within `--settle`,
  it may be reported as sleeping, and shown as startup.
- A poll slower than half of `--watch` is undecided, and one slower than all of it may be missed.
- Whatever a thread does while input is queued, or after it ends, is counted as work. So a thread that
  only ever spins still shows some cost per byte.
- The pipe holds 64 KiB, so the cost per byte includes one read for each 64 KiB of the recording.
- Work that's only done when input pauses, and begins at once, looks like a spin. So does work that threads
  abandon when the program exits, and batching inside one process, as when a decoder takes all that a reader
  has queued. A process that has the pipe open is judged in that way in all its threads, even if its input
  really comes from elsewhere.
- Who has the pipe open is looked up before the survey's last arrival. If Linux won't say, as for a setuid
  program or before version 5.14, the process is taken to be fed through another program.
- A process that the program leaves behind may finish its work, but is killed if it rests first, or if it was
  busy all through `--settle`. What it had left to do then looks like a spin, so have a script `wait` for it.
- The survey glances at every fifth of the recording. An endless spin in a shorter stage can fall
  between two glances, and is then reported as a brief spin, or as sleeping if the gaps miss it too.
- Polling in one stage of the recording is only sure to be found if the thread wakes within a glance.
  That's 160 ms, or 20 ms for every 8 of `--arrivals`, and never more than `--watch`. For the same
  reason, a slow poller that stops in a late stage may be described as if it polled throughout.
- Quicker polling in one stage is only noticed if a glance sees four times as many wake-ups as the whole
  watch in the middle did. Otherwise the middle's rate is shown.
- A thread that exits between two samples takes its last stretch with it. So an exit in a watch or a
  glance keeps the program from being cleared, however little the thread did.
- A brief spin by short-lived threads is found from the kernel's total, which leaves out any process that
  nobody waits for. If each wait has a new thread, polling for a while is only found if it costs as much, and
  a spin that begins late isn't.
- A brief spin is averaged over the recording, so one in a single stage looks shorter, or is missed.
  One before the first byte is counted as startup.
- Where a thread is undecided because it's busy for a long time, a stage in which it never stops may be
  missed. A longer `--settle` tells them apart.
- Startup in the background that no trial sees the end of can't be told from an endless spin. With the
  default options, that's work of more than about 5.5 s from launch, or 3 s from the first bytes. If a
  thread that spins endlessly could be loading, try a longer `--settle`. The same goes for startup that
  only begins once the middle stall is over, which is about 3 s after the first bytes.
- A spin of a quarter of a second or so, in one short stage around the middle, can cost as much in each
  trial as one piece of startup would. That thread is undecided.
- Work that the first bytes set off, and that the program finishes at every pace, is counted as work on
  the input once `--settle` is over.

## What's proved, and what's only tested

The proofs hold for any recording and any measurements. They don't say that a run finishes, or that it
doesn't panic.

**Delivery.** A trial that completes has written exactly the recording, in order, to one new copy of the
program. All trials get the same recording, and a study only completes if they all ended in the same way.
The pipe itself is only tested.

**Charging time.**

- A sample charges each thread with all that it has used since its last reading, to one phase and no
  other. That a thread gets exactly that much assumes that no sample lists it twice.
- Each part of a pause is charged to its own phase: startup, a gap or one half of the watch. Time is only
  charged as idle if the pipe has been seen empty since the last write.
- All that's used until the opening has settled is charged to startup, apart from the waits that are
  studied before the first byte. Nothing is once more input has been written.

Reading /proc, how long the pauses are and where they come are only tested.

**Which threads get a row.** A trial keeps each thread that lasted, under a label of its own. A thread gets
one finding if it lasted in every trial and was watched in every round, and otherwise none. A program
is only cleared if no thread that was sampled, with a row or without, ran or exited in any stall's watch or
was recorded doing so by the survey. It's only tested that lasting is measured just before the last arrival,
that a label means the same thread in each trial, that each finding is printed, and that a brief spin by
short-lived threads is noticed.

**Work isn't waiting.** The time that's counted as waiting is no more than was charged as idle. It leaves
at least what the input cost with no pauses, and all that other threads used less of. A thread is only said
to spin if pauses made it cost more. The exception is the idle cost of a thread that polls with under 5% of a
processor, which is all that it used in the watch. It's only tested that the two trials being compared differ
only in their pauses, and that the gapless one finishes its work.

A thread is only said to spin briefly if, in every round, the survey found that its process had the pipe open.
Finding that in /proc is only tested.

**Waste isn't excused.**

- A round keeps as many trials as it ran, and every stall in it is judged.
- A thread that ran, woke or was runnable in any stall's watch is never said to sleep or to spin briefly.
  One that the survey recorded doing so, before the first byte or in a glance, is never said to sleep.
  One that never slept in a glance is never said to spin briefly.
- A thread that was there for the survey's rests is never said to sleep if its stall had ten more wake-ups
  than the burst, both before the last arrival and in all, and every long wait had ten more than its input
  causes. That's taken to be the larger of the wake-ups after the survey's last arrival and a write's share of
  the gapless ones, and in a recording over 64 KiB, both together. It's only tested that those are what the
  input causes, and that each long wait is recorded.
- Nor is a thread said to sleep if every long wait cost 20 ms, the stall wasted that much and a seventh of the
  gapless work, and the survey cost that work and three times the stall's waste.
- A thread that was found to spin endlessly at any stall is never said to do anything milder.

Where the survey looks, and which places get a stall, are only tested.

**Startup isn't spinning.** A spin has to show as an extra cost after startup, or before the first byte, as
an extra cost even with startup counted. Suppose that a trial saw a thread come to rest, and that no trial
cost more than any that did, give or take a quarter of what it used after the opening. Then the thread is
never said to spin endlessly. It's only said to spin briefly if it wasn't busy when `--settle` ended, and
the drip wasted over twice what the stall did. It's only tested that real startup looks like that, and that
a poller's explanation doesn't mention it as a spin.

**Plain cases get a verdict.** A thread is classified exactly when there are two or more rounds and they all
find the same habit. A round is sure to find that a thread

- spins endlessly, if it ran through both halves of some watch, without sleeping or for 90% of each, and
  at least half of that time was an extra cost that no work explains;
- polls, if it woke in both halves of some watch without running that much, using under 5% of a processor
  or at such an extra cost, and did the same or nothing in each of the others;
- polls, if it has the pipe, had those ten more wake-ups in every long wait, did nothing in any watch and
  didn't run through any glance;
- spins briefly, if it has the pipe, did nothing in any watch, didn't run through any glance, and the drip's
  extra gaps wasted at least 0.5 ms each on average, and added a third to its work;
- sleeps, if it did nothing in any watch or glance, wasn't busy when `--settle` ended, and the drip's extra
  gaps cost less than 0.5 ms each, and some long wait cost less than 12 ms or the stall added less than that.

The last two also need a long wait with fewer than seven wake-ups, or for a recording under 64 KiB, a stall
that added fewer. A thread whose costs could be one piece of startup is left out, unless it sleeps or polls
for a while. src/plain.stet has the exact conditions. Between those cases, the thresholds are only tested.

**Only tested,** against a simulated helper with known costs and against real programs, are the jobs named
above, that a thread with no row is noticed if it polls for a while or gets busy late, the fitted costs, the
place that's named in an explanation, the report's wording, which name a thread is shown under, and that no
process is left running.
