import ./speed { Reading }
import ./sweeps { Sweep }
import ./units { Level, Rpm }

// A run that has just these samples. Nothing after this stage looks at its sweep.
pub fn run_of(number: Int, samples: [(Rpm, Level)], is_accepted: Bool = true) -> Run {
  Run {
    number,
    sweep: Sweep { readings: [Reading { time: 0, rpm: 0 }, Reading { time: 1, rpm: 1 }] },
    samples: samples.map(((rpm, level)) => Sample { time: 0, rpm, level }),
    typical_rate: 0,
    verdict: :comparable,
    is_accepted,
  }
}

fn sizes(band: Band) -> (Int, List<Int>) { (band.from, band.shares.map(it => it.samples.size)) }

test "a sample on an edge goes in the band above, and a band that has none is still there" {
  first = run_of(1, [(1099, 70.0), (1100, 70.0), (1199, 70.0), (1300, 70.0)])
  second = run_of(2, [(1150, 70.0)])
  expect sort_into_bands([first, second], 100).map(sizes)
    == [(1000, [1, 0]), (1100, [2, 1]), (1200, [0, 0]), (1300, [1, 0])]
}

test "a rejected run doesn't even widen the range" {
  rejected = run_of(1, [(500, 70.0), (2010, 70.0)], is_accepted: false)
  expect sort_into_bands([rejected, run_of(2, [(2020, 70.0)])], 50).map(sizes) == [(2000, [1])]
  expect sort_into_bands([rejected], 50).is_empty()
}

test "the bands hold as many samples as the run has" (speeds: List<u16>, width: Width) {
  bands = sort_into_bands([run_of(1, speeds.map(rpm => (Rpm(rpm), Level(70.0))))], width)
  expect bands.sum(band => band.shares[0].samples.size) == speeds.size
  expect bands.all(band => band.from % width == 0)
}
