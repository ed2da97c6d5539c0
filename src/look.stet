// What a thread did during one stretch in which it had nothing to read.
import ./usage { Usage }

pub data Look { length: Duration, used: Usage = Usage {}, ended_runnable: Bool = false }

pub fn Look.is_quiet(self) -> Bool { @used == Usage {} and not @ended_runnable }

// Whether it ran for `percent` of the time. A thread that never slept did, however little of a
// processor it was given.
pub fn Look.was_busy(self, percent: Int) -> Bool {
  claim result == is_busy(@used.cpu_ns, @used.sleeps, @ended_runnable, @length, percent)

  (@ended_runnable and @used.sleeps == 0) or fills(@used.cpu_ns, @length, percent)
}

// Whether the thread waited in another way than it did in `watch`, which was at least as long.
// The margins are wide, so that one habit doesn't differ from itself.
pub fn Look.differs_from(self, watch: Look) -> Bool {
  if watch.is_quiet() { return not @is_quiet() }
  if watch.was_busy(percent: 90) { return not @was_busy(percent: 75) }

  // This look may have fallen inside one of the bursts of work that the watch saw.
  burst_ns = watch.used.cpu_ns / max(watch.used.sleeps, 1)
  if @was_busy(percent: 90) { return not fills(burst_ns, @length, percent: 80) }

  // Wake-ups come in bunches too, so only a shortfall is measured against the watch's rate.
  expected = i128(watch.used.sleeps) * @length.micros() / watch.length.micros()
  if @is_quiet() { return expected >= 2 }
  expected >= 4 * (@used.sleeps + 1) or @used.sleeps >= 4 * (watch.used.sleeps + 1)
}

// Whether this much processor time is at least `percent` of `time`.
pub fn fills(cpu_ns: Size, time: Duration, percent: Int) -> Bool {
  i128(cpu_ns) * 100 >= i128(time.micros()) * 1000 * percent
}

pub spec fn is_busy(
  cpu_ns: Int,
  sleeps: Int,
  ended_runnable: Bool,
  time: Duration,
  percent: Int,
) -> Bool {
  (ended_runnable and sleeps == 0) or cpu_ns >= time.micros() * 10 * percent
}
