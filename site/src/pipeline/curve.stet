// Averages each band, first within each run and then across the runs. Going in two steps is what
// stops a slow run, which leaves more samples in a band, from outweighing a quick one.
import ./bands { Band, Share }

// One accepted run in one band. It has no level if it left no sample there.
pub data RunLevel { run_number: Int, level: F64?, sample_count: Size }

pub data Average {
  level: F64,
  // The quietest run and the loudest.
  lowest: F64,
  highest: F64,
  // The sample standard deviation of the runs' levels, which takes two runs.
  deviation: F64?,
}

// One band of the curve. Without an average, it's a gap.
pub data Point { from: Int, to: Int, runs: List<RunLevel>, average: Average? }

pub fn Point.center(self) -> F64 { F64(@from + @to) / 2.0 }

pub fn Point.level(self) -> F64? { @average?.level }

// How many runs the average is made of.
pub fn Point.run_count(self) -> Size { @runs.count(run => run.level is not none) }

pub fn Point.lacks_a_run(self) -> Bool { @run_count() < @runs.size }

pub fn Point.sample_count(self) -> Int { @runs.sum(run => run.sample_count) }

pub fn average_band(band: Band) -> Point {
  claim result.from == band.from and result.to == band.to

  // A band is a gap just when no accepted run has a sample in it.
  claim (result.average is none) == every share in band.shares { share.samples.is_empty() }

  // Each run that was there gives one level, however many samples it has.
  spec run_levels = band.shares
    .filter(share => not share.samples.is_empty())
    .map(share => mean_as_energy(share.samples.map(sample => F64(sample.level))))
  claim if result.average is some(average) { identical(average.level, mean_as_energy(run_levels)) }

  // Each run's own level is the energy mean of its own samples, and is blank if it has none.
  claim result.runs.size == band.shares.size
  claim every index, run in result.runs {
    share = band.shares[index]
    run.run_number == share.run_number
      and run.sample_count == share.samples.size
      and (run.level is none) == share.samples.is_empty()
      and if run.level is some(level) {
        identical(level, mean_as_energy(share.samples.map(sample => F64(sample.level))))
      }
  }

  claim if result.average is some(average) { is_spread_of(average, run_levels) }

  levels = band.shares.filter(share => not share.samples.is_empty()).map(level_of)
  runs = band.shares.map(share => RunLevel {
    run_number: share.run_number,
    level: if share.samples.is_empty() { none } else { level_of(share) },
    sample_count: share.samples.size,
  })

  Point { from: band.from, to: band.to, runs, average: average_of(levels) }
}

fn level_of(share: Share) -> F64 {
  claim identical(result, mean_as_energy(share.samples.map(sample => F64(sample.level))))

  energy_mean(share.samples.map(sample => F64(sample.level)))
}

pub fn average_of(levels: [F64]) -> Average? {
  claim (result is none) == levels.is_empty()
  claim if result is some(average) { identical(average.level, mean_as_energy(levels)) }
  claim if result is some(average) { is_spread_of(average, levels) }

  Average {
    lowest: try levels.min(),
    highest: try levels.max(),
    level: energy_mean(levels),
    deviation: standard_deviation(levels),
  }
}

pub fn energy_mean(levels: [F64]) -> F64 {
  claim identical(result, mean_as_energy(levels))

  energy = levels.sum(level => 10.0.pow(level / 10.0))
  10.0 * (energy / F64(levels.size)).log10()
}

fn standard_deviation(levels: [F64]) -> F64? {
  if levels.size < 2 { return none }
  mean = levels.sum() / F64(levels.size)
  (levels.sum(level => (level - mean).powi(2)) / F64(levels.size - 1)).sqrt()
}

// The lowest and the highest are each some run's level, and no run is outside them. There's a
// deviation just if there are two runs or more.
pub spec fn is_spread_of(average: Average, levels: [F64]) -> Bool {
  levels.any(level => identical(level, average.lowest))
    and levels.any(level => identical(level, average.highest))
    and not levels.any(level => level < average.lowest or level > average.highest)
    and (average.deviation is none) == (levels.size < 2)
}

// The acoustician's definition: 10 log₁₀ of the mean of 10^(L/10).
pub spec fn mean_as_energy(levels: [F64]) -> F64 {
  opaque

  10.0 * (levels.sum(level => 10.0.pow(level / 10.0)) / F64(levels.size)).log10()
}
