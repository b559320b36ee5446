import random
import ../example { example_pulses }
import ../helpers/drives { Drive, idle, like_a_cabin, logged }
import ./noise { read_noise }
import ./speed { trace_of }

// The example's noise between two of its own seconds, on a clock that reads `ahead` more.
fn noise_between(from: Int, to: Int, ahead: Int = 0) -> List<Measurement> {
  read_noise(example.noise_log(), :seconds).rows
    .filter(row => from * 1_000_000 <= row.time <= to * 1_000_000)
    .map(row => Measurement { ..row, time: row.time + ahead })
}

// How many seconds the estimate is from the truth.
fn error(noise: [Measurement], ahead: Int = 0) -> F64 {
  found = estimate(example_pulses(), example.pulses_per_turn, noise)
    else panic("the example can be aligned")
  expect found.fit > trusted_fit
  (units.seconds(found.offset + ahead) - example.meter_delay).abs()
}

test "the example's clocks are matched to a twentieth of a second, however far apart they are" {
  ahead = each(0, -40_123_000, 1_799_425_938_000_000)
  expect error(noise_between(0, 200, ahead), ahead) <= 0.05
}

// With fewer changes of throttle to go by, the estimate is good to half of the 0.2 s window.
test "a noise log that has only some of the runs is matched with those runs" {
  (from, to) = each((0, 50), (30, 85), (66, 120))
  expect error(noise_between(from, to)) <= 0.1
}

// At the usual window alone, the slowest of these are out by more than 0.7 s.
test "a jagged log's clocks are matched to a fifth of a second" {
  run: List<(F64, F64)> = [(each(10.0, 20.0, 40.0, 60.0), 5500.0), (4.0, idle), (2.0, idle)]
  drive = Drive { legs: [(3.0, idle)] + run + run + run }
  (tick, wobble) = each((1000, 0.0), (1, 0.0012))
  times = drive.pulse_seconds().map(time => logged(time + wobble * (14.0 * time).sin(), tick))
  found = estimate(pulses.mend(times), 2, drive.noise(2.5, like_a_cabin))
    else panic("they can be aligned")
  expect units.seconds(found.offset).is_near(2.5, 0.2) and found.fit > trusted_fit
}

test "sound that has nothing to do with the engine isn't trusted" {
  var rng = random.new(1)
  noise = noise_between(0, 200).map(row => Measurement { ..row, level: 60.0 + 20.0 * rng.float() })
  expect (estimate(example_pulses(), example.pulses_per_turn, noise)?.fit else 0.0) < 0.05
}

test "there's no estimate from a level that never changes, or from nothing" {
  flat = List.filled_by(50, index => Measurement { time: index * 100_000, level: 71.3 })
  expect search(Engine(trace_of([1000, 2000, 3000, 2000])), flat) is none
  expect estimate(example_pulses(), 2, flat) is none and estimate(pulses.mend([]), 2, flat) is none
  expect search(Engine(trace_of([])), flat) is none
    and search(Engine(trace_of([1000, 2000])), []) is none
}

test "levels that are too small to square explain nothing" {
  noise = [
    Measurement { time: 0, level: 0.0 },
    Measurement { time: 15_218, level: -1.2773620772300821e-160 },
  ]
  expect search(Engine(trace_of([2032, 1, 1])), noise) is none
}

test "rounding doesn't take a perfect fit past 1" {
  noise =
    [(0, 0.0), (4157, -1.0), (495_001, 0.0)].map(((time, level)) => Measurement { time, level })
  expect search(Engine(trace_of([44_588, 16, 4, 14])), noise)?.fit == 1.0
}

test "any logs give a fit from 0 to 1" (speeds: List<units.Rpm>, noise: List<Measurement>) {
  fit = search(Engine(trace_of(speeds)), noise.sorted_by(row => row.time))?.fit else 0.0
  expect 0.0 <= fit <= 1.0 + 1e-6
}
