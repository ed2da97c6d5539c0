// What a thread did during one stretch in which it had nothing to read.
import ./usage { Usage }

pub data Look { length: Duration, used: Usage = Usage {}, ended_runnable: Bool = false }

// Whether it ran for `percent` of the time. A thread that never slept did, however little of a
// processor it was given.
pub fn Look.was_busy(self, percent: Int) -> Bool {
  (@ended_runnable and @used.sleeps == 0) or fills(@used.cpu_ns, @length, percent)
}

// Whether it clearly wasn't spinning.
pub fn Look.came_to_rest(self) -> Bool { not @was_busy(percent: 75) }

// Whether this much processor time is at least `percent` of `time`.
pub fn fills(cpu_ns: Size, time: Duration, percent: Int) -> Bool {
  i128(cpu_ns) * 100 >= i128(time.micros()) * 1000 * percent
}
