import ./pulses
import ./speed { trace_of }

// Each sweep's first and last second.
fn cut_seconds(speeds: [Rpm]) -> List<(Int, Int)> {
  cut(trace_of(speeds), 1000).map(it => (it.start().time / 1_000_000, it.end().time / 1_000_000))
}

test "a sweep runs from the end of the idle to the top" {
  expect cut_seconds([900, 905, 900, 910, 1500, 2100, 2700, 1800, 900, 2000, 3000])
    == [(3, 6), (8, 10)]
}

test "a blip of the throttle isn't a sweep" {
  expect cut_seconds([900, 1899, 900]) == [] and cut_seconds([900, 1900, 900]) == [(0, 1)]
}

test "a hesitation doesn't end a sweep, but a gear change or a long cruise does" {
  expect cut_seconds([1000, 2000, 3000, 2700, 4000]) == [(0, 4)]
  expect cut_seconds([1000, 2000, 3000, 2699, 4000]) == [(0, 2), (3, 4)]
  expect cut_seconds([1000, 2000, 2000, 2000, 3000]) == [(0, 4)]
  expect cut_seconds([1000, 2000, 2000, 2000, 2000, 3000]) == [(0, 1), (4, 5)]
}

test "a climb that gains the least rise is a sweep, even after a blip and a dip" {
  expect cut_seconds([1000, 1060, 760, 1759]) == []
    and cut_seconds([1000, 1060, 760, 1760]) == [(0, 3)]
}

test "a climb gains at least 20 rpm a second, and at least 60 rpm" {
  expect cut_seconds([1000, 1020, 2000]) == [(0, 2)] and cut_seconds([981, 1000, 2000]) == [(1, 2)]
  expect cut_seconds([1000, 2000, 2000, 2060]) == [(0, 3)]
  expect cut_seconds([1000, 2000, 2000, 2059]) == [(0, 1)]
}

test "a sweep carries on through a short dropout" {
  expect cut_seconds([1000, 2000, 0, 3000, 4000]) == [(0, 4)]
  expect cut_seconds([1000, 2000, 0, 0, 3000, 4000]) == [(0, 1), (4, 5)]
}

expect cut_seconds([]) == [] and cut_seconds([3000]) == [] and cut_seconds([5000, 3000, 1000]) == []

test "samples in and around a dip are left out of the sweep that has it" {
  trace = trace_of([1000, 1200, 1400, 1600, 1800, 2000, 1900, 2100, 2300, 2500, 2700, 2900])
  noise = List.filled_by(12, second => Measurement { time: second * 1_000_000, level: F64(second) })
  [sweep] = cut(trace, 1000) else panic("there's one sweep")
  expect sweep.pick_samples(trace, [], noise, 500_000) == [
    Sample { time: 2_500_000, rpm: 1500, level: 2.0 },
    Sample { time: 8_500_000, rpm: 2400, level: 8.0 },
  ]
}

test "samples in a clear slowdown are left out, though the trace rises all through it" {
  trace = trace_of(List.filled_by(12, second => 1000 + 200 * second))
  noise = List.filled_by(12, second => Measurement { time: second * 1_000_000, level: 70.0 })
  slowdown = Slowdown {
    from: 4_500_000,
    to: 6_500_000,
    climb_from: 0,
    climb_to: 11_000_000,
    loss: 90.0,
    gain_before: 600.0,
    gain_after: 600.0,
  }

  [sweep] = cut(trace, 1000) else panic("there's one sweep")
  expect sweep.pick_samples(trace, [slowdown], noise, 500_000).map(sample => sample.time)
    == [2_500_000, 3_500_000, 7_500_000, 8_500_000]
}

// The claims are about the measured speed. This is about the engine's real one, which the readings
// only follow late.
test "no sample is kept after the real engine has begun to slow" (lift_off: u8, braking: u8) {
  top_time = 5.0 + F64(lift_off) / 500.0
  slowing = 2.0 + F64(braking) * 4.0
  var logged = List<Time>(), now = 0.0
  while now < 7.0 {
    logged.push(units.time_from_seconds(now) else panic("it's within seconds of zero"))
    rpm = 1500.0 + 500.0 * min(now, top_time) - slowing * max(now - top_time, 0.0)
    now += 30.0 / rpm
  }

  trace = speed.measure(pulses.mend(logged), 2, 200)
  noise = List.filled_by(700, index => Measurement { time: index * 10_000, level: 70.0 })
  [sweep] = cut(trace, 1000) else panic("there's one sweep")
  last = sweep.pick_samples(trace, [], noise, 0).last() else panic("it has samples")
  expect top_time - 0.8 < units.seconds(last.time) <= top_time
}
