import ./bands { run_of }
import ./units { Level, Rpm }

// The average of one band, in which each run measured the levels in its list.
fn averaged(runs: [List<Level>]) -> Average {
  numbered = List.filled_by(runs.size, i => run_of(i + 1, runs[i].map(level => (Rpm(2000), level))))
  average_band(bands.sort_into_bands(numbered, 50)[0]).average else panic("the band has samples")
}

test "60 dB and 80 dB average to 77 dB, within a run or across two" {
  expect averaged([[60.0, 80.0]]).level.is_near(77.0329, 0.0001)
  expect averaged([[60.0], [80.0]]).level.is_near(77.0329, 0.0001)
}

test "a run with nine samples weighs no more than a run with one" {
  expect averaged([List.filled(9, Level(70.0)), [80.0]]).level.is_near(77.4036, 0.0001)
}

test "the spread is between runs, and not between samples" {
  average = averaged([[70.0], [72.0, 72.0], [77.0]])
  expect average.lowest.is_near(70.0, 1e-9) and average.highest.is_near(77.0, 1e-9)
  expect (average.deviation else 0.0).is_near(3.6056, 0.0001)
  expect averaged([[60.0, 80.0]]).deviation is none
}

test "a run that has no sample in a band isn't counted as silence there" {
  runs = [run_of(1, [(1000, 70.0), (1200, 70.0)]), run_of(2, [(1000, 80.0), (1010, 80.0)])]
  points = bands.sort_into_bands(runs, 100).map(average_band)
  expect points.map(point => point.level()?.to_fixed(1) else "gap") == ["77.4", "gap", "70.0"]
  expect points.map(point => (point.run_count(), point.sample_count())) == [(2, 3), (0, 0), (1, 1)]
}

test "neither the order of the runs nor how densely one was sampled matters" (
  first: (Level, List<Level>),
  second: (Level, List<Level>),
) {
  (one, other) = ([first.0] + first.1, [second.0] + second.1)
  expect averaged([one, other]).level.is_near(averaged([other, one + one + one]).level, 1e-9)
}

test "an average is never outside its spread, or 3.02 dB under the louder of two runs" (
  one: Level,
  other: Level,
) {
  average = averaged([[one], [other]])
  expect average.lowest - 1e-9 <= average.level <= average.highest + 1e-9
  expect average.level >= max(one, other) - 3.02
}
