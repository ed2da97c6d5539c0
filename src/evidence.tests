import ./fake_helper { Traits, study_of }
import ./ledger { Spent }
import ./usage { Usage }

const helper = Label { name: "helper" }

fn evidence_of(traits: Traits) -> Evidence { Evidence.of(study_of(traits)[0], helper, [helper]) }

test "work is never waste, even if it fills the gaps" (
  per_byte: u8,
  per_read_ms: u8,
  reads_ahead: Bool,
) {
  per_read = Duration.from_ms(per_read_ms)
  found = evidence_of(Traits { per_byte: 1us * per_byte, per_read, reads_ahead, startup: 1s })
  expect [found.slow, found.drip, found.stall].all(each_one => each_one.waste_ns() == 0)
  expect found.steady_ns() == 0 and found.spin_ns() == 0
}

test "a spin is measured, even if it's longer than the gaps" {
  spin = each(1ms, 7ms, 19ms, 30ms, 400ms)
  found = evidence_of(Traits { habit: :spin(spin) })
  expect found.spin_ns() == spin.micros() * 1000 and found.steady_ns() == 0
}

test "a spin is told apart from the work before it" {
  spin_us =
    evidence_of(Traits { habit: :spin(10ms), per_byte: 50us, per_read: 3ms }).spin_ns() / 1000
  expect 9_900 <= spin_us <= 10_100
}

test "a spin isn't reported if it's as short as a wake-up, or is dwarfed by the work" {
  expect evidence_of(Traits { habit: :spin(400us) }).spin_ns() == 0
  expect evidence_of(Traits { habit: :spin(1ms), per_byte: 1ms }).spin_ns() == 0
}

test "steady waste isn't a brief spin" {
  polling = evidence_of(Traits { habit: :poll(1ms, 250us) })
  expect polling.steady_ns() == 500_000_000 and polling.spin_ns() == 0

  spinning = evidence_of(Traits { habit: :spin(forever), per_byte: 1ms })
  expect spinning.steady_ns() == 2_000_000_000 and spinning.spin_ns() == 0
}

test "a processor that's slower after a rest doesn't look like a spin" {
  var found = evidence_of(Traits { per_byte: 100us })
  found.slow.paused.gap.cpu_ns += 340_000_000
  found.drip.paused.gap.cpu_ns += 340_000_000
  expect found.drip.waste_ns() > 0 and found.spin_ns() == 0
}

test "work that moves from another thread isn't waste" {
  var round = copy study_of(Traits { habit: :spin(5ms) })[0]
  expect Evidence.of(round, helper, [helper]).drip.waste_ns() == 75_000_000

  // With no gaps, a second thread did those 75 ms.
  other = Label { name: "helper/worker" }
  round.stream.threads[other] = Spent { run: Run { working: Usage { cpu_ns: 75_000_000 } } }
  round.stream.outcome.cpu_ns += 75_000_000
  round.drip.threads[other] = Spent {}
  expect compare(round.stream, round.drip, helper, [helper, other]).waste_ns() == 0

  // It's the same if that thread was too short-lived to compare.
  expect compare(round.stream, round.drip, helper, [helper]).waste_ns() == 0
}
