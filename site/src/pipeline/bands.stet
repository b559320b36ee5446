// Sorts the accepted runs' samples into speed bands.
import ./runs { Run }
import ./sweeps { Sample }

pub type Width = Int where 10 <= it <= 500

// What one run measured in one band, which may be nothing.
pub data Share { run_number: Int, samples: List<Sample> }

// The speeds from `from` up to, but not including, `to`. It has a share for each accepted run.
pub data Band { from: Int, to: Int, shares: List<Share> }

// The bands start at multiples of the width, and go from the slowest sample to the fastest.
pub fn sort_into_bands(runs: [Run], width: Width) -> List<Band> {
  claim every index, band in result {
    band.from == result[0].from + index * width and band.to == band.from + width
  }

  claim if result.first() is some(band) { band.from % width == 0 }

  // Each sample of an accepted run belongs in a band. No two bands overlap, so it's in only one.
  claim every run in runs {
    every sample in run.samples {
      if run.is_accepted {
        result.size > 0
          and result.get((sample.rpm - result[0].from) / width) is some(band)
          and band.from <= sample.rpm < band.to
      }
    }
  }

  claim every later in 0..result.size {
    every earlier in 0..later { result[earlier].to <= result[later].from }
  }

  // A band has all of the samples that belong in it, and nothing from a rejected run.
  spec counted = runs.filter(run => run.is_accepted)
  claim every band in result {
    band.shares.size == counted.size and every index, share in band.shares {
      share.run_number == counted[index].number
        and identical(
          share.samples,
          counted[index].samples.filter(it => band.from <= it.rpm < band.to),
        )
    }
  }

  accepted = runs.filter(run => run.is_accepted)
  split_into_bands(
    accepted.map(run => Share { run_number: run.number, samples: run.samples }),
    width,
  )
}

// The same, given just the samples of each run that counts.
pub fn split_into_bands(runs: [Share], width: Width) -> List<Band> {
  (slowest, fastest) = speed_range(runs) else return []
  from = slowest / width * width
  count = (fastest - from) / width + 1
  dealt = runs.map(run => deal(run.samples, from, width, count))
  List.filled_by(count, band => Band {
    from: from + band * width,
    to: from + band * width + width,
    shares: List.filled_by(runs.size, run => Share {
      run_number: runs[run].run_number,
      samples: dealt[run][band],
    }),
  })
}

fn speed_range(runs: [Share]) -> (Size, Size)? {
  claim every run in runs {
    every sample in run.samples { result is some((low, high)) and low <= sample.rpm <= high }
  }

  claim if result is some((low, high)) { low <= high }

  speeds = runs.flat_map(run => run.samples.map(sample => sample.rpm))
  (try speeds.min(), try speeds.max())
}

// Deals the samples into `count` piles, of which the first is for the band that starts at `from`.
fn deal(samples: [Sample], from: Size, width: Width, count: Size) -> List<List<Sample>> {
  require every sample in samples { from <= sample.rpm < from + count * width }
  claim result.size == count
  claim every band, pile in result {
    identical(
      pile,
      samples.filter(it => from + band * width <= it.rpm < from + band * width + width),
    )
  }

  var piles = List.filled(count, List<Sample>())
  for sample in samples { piles[(sample.rpm - from) / width].push(sample) }

  piles
}
