// How one trial cuts the recording into arrivals, and how long it pauses before each.

// The arrivals of a trial with many of them. One with few has an eighth as many.
pub type ArrivalCount = Int where it >= 16, "must be at least 16"

pub type Pause =
  | settle(Duration)  // Lets startup finish.
  | gap(Duration)
  | long_gap(Duration)  // What each thread used in it is kept.
  | stall(wind_down: Duration, watch: Duration)
  | glance(Duration)  // Shows what each thread is doing after another pause.

pub data Arrival { pauses: List<Pause> = [], end: Size }

// What the measured part of a trial pauses for.
pub type Rhythm = gapless | gaps(Duration) | one_stall(wind_down: Duration, watch: Duration)

// A plan opens with two arrivals that count as startup. The first is long enough to hold a header,
// which may set off more initialization. The second is one byte, and once the program has taken
// that, it's known to be back in its loop.
pub const opening_arrivals = 2
const max_header_bytes = 4096

pub type Plan { pub readonly size: Size, pub readonly arrivals: List<Arrival> }
  claim @arrivals.size > opening_arrivals
  claim @arrivals[0].end > 0 and @arrivals[@arrivals.size - 1].end == @size
  claim every i in 1..@arrivals.size { @arrivals[i - 1].end < @arrivals[i].end }
  claim every arrival in @arrivals { arrival.end <= @size }

  // Startup is given time to settle after the opening, and before any other pause, but never later.
  claim not @arrivals[opening_arrivals].pauses.is_empty()
  claim every index, arrival in @arrivals {
    every place, pause in arrival.pauses { may_pause(index, place, pause) }
  }

// Whether a pause can come before an arrival, when `earlier` others do.
spec fn may_pause(index: Int, earlier: Int, pause: Pause) -> Bool {
  if index > opening_arrivals { return pause is not :settle(_) }
  (index == 0 or index == opening_arrivals) and (earlier == 0) == (pause is :settle(_))
}

// Each arrival needs a byte.
pub fn most_arrivals(size: Size) -> Int { size - opening_arrivals }

// Returns how many bytes count as startup, when no trial has more than `most` measured arrivals.
pub fn opening_bytes(size: Size, most: ArrivalCount) -> Size {
  require most <= most_arrivals(size)
  claim opening_arrivals <= result <= size - most

  min(size / (opening_arrivals + most), max_header_bytes) + 1
}

// Plans the opening, and then cuts the rest into `count` arrivals that are as even as can be.
pub fn Plan.new(size: Size, opening: Size, settle: Duration, count: Size, rhythm: Rhythm) -> Plan {
  require opening >= opening_arrivals and 2 <= count <= size - opening
  claim result.size == size and result.arrivals.size == opening_arrivals + count
  claim result.arrivals[0].pauses.is_empty()
  claim result.opening_end() == opening
  claim result.arrivals[opening_arrivals].pauses == [:settle(settle)]

  var arrivals: List<Arrival> = [Arrival { end: opening - 1 }, Arrival { end: opening }]
  var end = opening
  for index in 0..count {
    invariant arrivals[arrivals.size - 1].end == end and size - end >= count - index

    end += (size - end) / (count - index)
    pauses: List<Pause> = if index == 0 {
      [:settle(settle)]
    } else {
      rhythm.pauses_before(index, count)
    }

    arrivals.push(Arrival { pauses, end })
  }

  Plan { size, arrivals }
}

pub fn Plan.opening_end(self) -> Size { @arrivals[opening_arrivals - 1].end }

// Adds a pause before an arrival, after any that it has.
pub fn Plan.add_pause(edit self, index: Size, pause: Pause) {
  require index < @arrivals.size
  proved require may_pause(index, @arrivals[index].pauses.size, pause)
  claim @size == old @size and @arrivals.size == (old @arrivals).size
  claim every at, arrival in old @arrivals {
    @arrivals[at].end == arrival.end
      and @arrivals[at].pauses
        == if at == index { arrival.pauses + [pause] } else { arrival.pauses }
  }

  @arrivals[index].pauses.push(pause)
}

// The stall is in the middle, since a program that knows its input's length stops waiting at the
// end.
fn Rhythm.pauses_before(self, index: Size, count: Size) -> List<Pause> {
  match self {
    :gapless => []
    :gaps(length) => [:gap(length)]
    :one_stall(wind_down, watch) if index == count / 2 => [:stall(wind_down, watch)]
    :one_stall(_, _) => []
  }
}

test "the opening is followed by even arrivals, with a gap between each two" {
  expect Plan.new(20, 3, 1s, 3, :gaps(5ms)).arrivals == [
    Arrival { end: 2 },
    Arrival { end: 3 },
    Arrival { pauses: [:settle(1s)], end: 8 },
    Arrival { pauses: [:gap(5ms)], end: 14 },
    Arrival { pauses: [:gap(5ms)], end: 20 },
  ]
}

test "a stall comes once, in the middle" {
  pauses = Plan.new(100, 2, 1s, 4, :one_stall(2s, 3s)).arrivals.map(arrival => arrival.pauses)
  expect pauses[opening_arrivals..] == [[:settle(1s)], [], [:stall(2s, 3s)], []]
}

test "the opening is a small part of the recording" {
  expect opening_bytes(66, 64) == 2
  expect opening_bytes(6600, 64) == 101
  expect opening_bytes(1 << 40, 64) == 4097
}
