import ./pipeline/bands
import ./pipeline/clocks
import ./pipeline/curve
import ./pipeline/logs
import ./pipeline/noise { read_noise }
import ./pipeline/peaks
import ./pipeline/pulses
import ./pipeline/runs
import ./pipeline/slowdowns { find_slowdowns }
import ./pipeline/speed
import ./pipeline/sweeps
import ./pipeline/units

pub fn example_pulses() -> pulses.Mended {
  pulses.mend(logs.read_pulses(pulse_log(), :seconds).rows)
}

test "the stages recover the speeds, runs and booms that the example was made from" {
  mended = example_pulses()
  trace = speed.measure(mended, pulses_per_turn, 200)
  slowdowns = find_slowdowns(mended, pulses_per_turn)
  noise = read_noise(noise_log(), :seconds).rows
  found = runs.assess(trace, slowdowns, sweeps.cut(trace, 1000), noise, 3_200_000, 25, [])
  expect found.map(run => run.verdict)
    == [:comparable, :comparable, :hesitates, :comparable, :comparable, :too_fast, :comparable]

  for sample in found.flat_map(run => run.samples) {
    truth = state_at(units.seconds(sample.time)) else panic("it's during the drive")
    expect truth.is_pulling and truth.rpm.is_near(F64(sample.rpm), 5.0)
  }

  points = bands.sort_into_bands(found, 50).map(curve.average_band)
  expect peaks.find_peaks(points, 2.0).map(peak => peak.point.center()).sorted()
    == booms.map(boom => boom.rpm)
}

// Cheap loggers write whole milliseconds, which at 6,000 rpm is a fifth of the gap between pulses.
test "the boom is still found if the pulses are only timed to a millisecond" {
  coarse = logs.read_pulses(pulse_log(), :seconds).rows.map(time => units.Time(time / 1000 * 1000))
  mended = pulses.mend(coarse)
  trace = speed.measure(mended, pulses_per_turn, 200)
  slowdowns = find_slowdowns(mended, pulses_per_turn)
  noise = read_noise(noise_log(), :seconds).rows
  offset =
    clocks.estimate(mended, pulses_per_turn, noise)?.offset else panic("the logs can be aligned")
  expect units.seconds(offset).is_near(meter_delay, 0.1)

  found = runs.assess(trace, slowdowns, sweeps.cut(trace, 1000), noise, offset, 25, [])
  expect found.filter(run => run.is_accepted).map(run => run.number) == [1, 2, 4, 5, 7]
  points = bands.sort_into_bands(found, 50).map(curve.average_band)
  expect peaks.find_peaks(points, 2.0)[0].point.center().is_near(3425.0, 50.0)
}
