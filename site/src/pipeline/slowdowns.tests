import random
import ../helpers/drives { Drive, drive_a, drive_b, idle, logged }
import ./units { seconds }

fn found_in(times: [Time]) -> List<Slowdown> { find_slowdowns(pulses.mend(times), 2) }

// Whether it takes in these seconds, with no more than 0.15 s to spare at each end.
fn Slowdown.fits(self, from: F64, to: F64) -> Bool {
  from - 0.15 <= seconds(@from) <= from and to <= seconds(@to) <= to + 0.15
}

test "a slowdown is found whole, with the climbs beside it" {
  [lift_off, ending] = found_in(drive_a().pulses(tick: each(1, 100))) else panic("there are two")
  expect lift_off.fits(7.5, 8.0) and lift_off.loss.is_near(85.0, 5.0)
  expect lift_off.gain_before.is_near(2000.0, 30.0) and lift_off.gain_after.is_near(2480.0, 30.0)
  expect 1.0 <= seconds(lift_off.climb_from) <= 3.0
    and seconds(lift_off.climb_to).is_near(13.5, 0.1)

  // The idle could be the end of the fall, for all that the pulses show.
  expect ending.fits(13.5, 19.45) and ending.gain_after < 5.0
}

test "a slowdown that the log begins or ends in is found" {
  times = drive_b().pulses()
  [begun] = found_in(times.filter(it => 14_000_000 < it < 16_000_000)) else panic("there's one")
  expect begun.fits(14.02, 15.95) and begun.gain_before < 1.0 and begun.gain_after < 1.0
}

// There are only about ten pulses in the slowdown, and a restored one ends no glimpse.
test "the least clear slowdown is found at a low speed, whichever pulse near it was missed" {
  (top, rate, early_share) =
    (each(1100.0, 1300.0, 1600.0), each(800.0, 1500.0, 3000.0), each(0.2, 0.8))
  for phase in 0..8 {
    idling = 1.0 + F64(phase) * 0.0075
    begins = idling + (top - idle) / rate
    legs: List<(F64, F64)> = [
      (idling, idle), ((top - idle) / rate, top),
      (0.25, top - 100.0 * early_share), (0.25, top - 100.0),
      (2000.0 / rate, top + 1900.0),
    ]
    times = Drive { legs }.pulse_seconds(per_turn: 1).map(time => logged(time, 100))
    for missed in times.filter(time => begins - 0.3 < seconds(time) < begins + 0.8) {
      found = find_slowdowns(pulses.mend(times.filter(time => time != missed)), 1)
      expect found.any(it => seconds(it.from) <= begins and begins + 0.5 <= seconds(it.to))
    }
  }
}

// Under 1,200 rpm these glimpses round off over half of it, and up to 2,400 they don't overlap.
test "the least clear slowdown is found from 900 rpm up, with a pulse every other turn" {
  (top, early_share) = (each(900.0, 1020.0, 1250.0, 2000.0, 2495.0), each(0.2, 0.5, 0.8))
  for phase in 0..40 {
    idling = 4.0 + F64(phase) * 0.004
    legs: List<(F64, F64)> = [
      (2.0, top - 150.0), (idling, top - 150.0), (0.05, top),
      (0.25, top - 100.0 * early_share), (0.25, top - 100.0),
      (0.5, top + 1400.0), (2.0, top + 1400.0),
    ]
    times = Drive { legs }.pulse_seconds(per_turn: 0.5).filter(time => time > 2.0)
    [found] = find_slowdowns(pulses.mend(times.map(time => logged(time, 100))), 0.5)
      else panic("there's one")
    expect seconds(found.from) <= idling + 2.05 and idling + 2.55 <= seconds(found.to)
  }
}

test "a sudden throttle isn't taken for ripple when the pulses come slowly" (phase: u8) {
  legs: List<(F64, F64)> = [
    (1.0 + F64(phase) / 3000.0, 600.0),
    (1.0, 600.0),
    (0.1, 800.0),
    (0.5, 700.0),
    (0.2, 1300.0),
    (1.0, 1300.0),
  ]
  times = Drive { legs }.pulse_seconds(per_turn: 1).map(time => logged(time))
  expect find_slowdowns(pulses.mend(times.filter(time => time > 1_200_000)), 1).size == 1
}

test "a fall goes on through a rise of a few rpm" {
  legs: List<(F64, F64)> = [
    (1.0, idle),
    (2.0, 1500.0),
    (0.5, 1460.0),
    (0.5, 1470.0),
    (0.5, 1420.0),
    (2.0, 2000.0),
  ]
  [found] = found_in(Drive { legs }.pulses()) else panic("there's one")
  expect found.fits(3.0, 4.5)
}

// Near the top, the jitter is more than the gap between pulses, so the log is full of dropouts.
test "the holes that dropouts leave between glimpses don't hide a log's ripple" {
  for seed in 0..200 {
    var rng = random.new(seed)
    drive = Drive { legs: [(1.0 + rng.float(), idle), (10.0 + 30.0 * rng.float(), 6000.0)] }
    times = drive.pulse_seconds(per_turn: 6).map(time => logged(time + 0.002 * rng.float()))
    expect find_slowdowns(pulses.mend(times.sorted()), 6).is_empty()
  }
}

test "a dip that's much briefer or shallower is left to the smoothing" {
  (duration, loss) = each((0.3, 150.0), (1.0, 40.0))
  drive = Drive { legs: [(1.0, idle), (4.0, 3000.0), (duration, 3000.0 - loss), (4.0, 5000.0)] }
  expect found_in(drive.pulses()).is_empty()
}

const any_counts = List.filled_by(12, index => PulsesPerTurn.units(5 + 5 * index))

// The slowdowns in a climb that has one dip, somewhere between 1,500 and 7,000 rpm.
fn found_in_dip(
  seed: u32,
  rate: F64,
  duration: F64,
  loss: F64,
  counts: [PulsesPerTurn] = any_counts,
) -> List<Slowdown> {
  var rng = random.new(seed)
  (top, per_turn, tick) =
    (1500.0 + 5500.0 * rng.float(), counts[rng.below(counts.size)], [1, 100][rng.below(2)])
  legs: List<(F64, F64)> = [
    (3.0, top - 300.0), (300.0 / rate, top),
    (duration, top - loss), (300.0 / rate, top - loss + 300.0),
  ]
  times = Drive { legs }.pulse_seconds(per_turn).map(time => logged(time, tick))
  find_slowdowns(pulses.mend(times), per_turn)
}

// These two hold the limits that README.md gives for a slowdown that's nearly clear.
test "a dip of 40 rpm is never taken for a clear slowdown, however long it lasts" (seed: u32) {
  (rate, duration) = (each(30.0, 300.0, 1500.0), each(0.1, 0.5, 4.0))
  expect found_in_dip(seed, rate, duration, 40.0).is_empty()
}

test "nor is a dip of 0.1 s, in a climb of 500 rpm/s or more" (seed: u32) {
  (rate, loss) = (each(500.0, 1500.0), each(60.0, 100.0, 200.0))
  expect found_in_dip(seed, rate, 0.1, loss).is_empty()
}

test "nor with a pulse every other turn, where glimpses are far apart" {
  expect found_in_dip(100, 500.0, 0.1, 200.0).is_empty()
}

test "in a slower climb, the timing can blur a dip of 0.1 s into one of half a second" {
  expect found_in_dip(714_826_918, 300.0, 0.1, 200.0, counts: [1, 2, 3, 4, 5, 6]).size == 1
}

test "the least clear slowdown is found in any climb" (seed: u32) {
  expect found_in_dip(seed, each(30.0, 300.0, 3000.0), 0.5, 100.0).size == 1
}

test "a dropout isn't a slowdown" {
  times = drive_b().pulses().filter(it => it < 6_000_000 or 6_700_000 < it < 12_000_000)
  expect found_in(times).is_empty()
}

type Jaggedness = whole_millis | even_millis | jitter | late_pulses | wobble

test "a jagged climb has no slowdown in it" (jaggedness: Jaggedness, seed: u32) {
  var rng = random.new(seed)
  drive = Drive { legs: [(1.0 + rng.float(), idle), (10.0 + 30.0 * rng.float(), 6000.0)] }
  hertz = 2.0 + 8.0 * rng.float()
  var times = List<Time>()
  for time in drive.pulse_seconds() {
    times.push(match jaggedness {
      :whole_millis => logged(time, 1000)
      :even_millis => logged(time, 2000)
      :jitter => logged(time + 0.002 * rng.float())
      :late_pulses => logged(time + (if rng.chance(0.01) { 0.0012 } else { 0.0 }))
      :wobble => logged(time + 0.001 * (6.283 * hertz * time).sin())
    })
  }

  expect found_in(times).is_empty()
}

test "any log's slowdowns last half a second" (gaps: List<u16>, per_turn: PulsesPerTurn) {
  times = List.filled_by(gaps.size, index => Time(gaps[..index].sum(gap => Int(gap) * 10)))
  expect find_slowdowns(pulses.mend(times), per_turn).all(it => it.to - it.from >= 500_000)
}
