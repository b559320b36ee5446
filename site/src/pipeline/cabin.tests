import ./bands { run_of }
import ./units { Level, Rpm }

// A curve in bands of 100 rpm, with the samples of each run.
fn curve_of(runs: [List<(Rpm, Level)>]) -> List<Point> {
  numbered = List.filled_by(runs.size, index => run_of(index + 1, runs[index]))
  bands.sort_into_bands(numbered, 100).map(curve.average_band)
}

fn levels(points: [Point]) -> List<Text> {
  points.map(point => "{point.from}: {point.level()?.to_fixed(1) else "gap"}")
}

test "a microphone with nine samples weighs no more than one with one" {
  dense = curve_of([List.filled(9, (Rpm(1000), Level(70.0)))])
  [point] = average_curve(overlay([dense, curve_of([[(1050, 80.0)]])], [1], 100)) else panic("one")
  expect (point.level() else 0.0).is_near(77.4036, 0.0001) and point.sample_count() == 10
}

test "a run that one microphone missed is left out of that band, and the microphone is named" {
  whole = curve_of([[(1000, 70.0), (1100, 70.0)], [(1000, 90.0), (1100, 90.0)]])
  patchy = curve_of([[(1000, 70.0), (1100, 70.0)], [(1000, 90.0)]])
  both = overlay([whole, patchy], [1, 2], 100)
  expect levels(average_curve(both)) == ["1000: 87.0", "1100: 70.0"]
  expect average_curve(both).map(point => (point.run_count(), point.sample_count()))
    == [(2, 4), (1, 2)]
  expect costs_a_run(both, 1) and not costs_a_run(both, 0)
}

test "a band that no microphone has is nobody's fault" {
  holed = curve_of([[(1000, 70.0), (1200, 70.0)]])
  expect not costs_a_run(overlay([holed, holed], [1], 100), 0)
}

test "the overlay spans every curve, and the average only what they share" {
  slow = curve_of([[(1000, 70.0), (1100, 70.0)]])
  both = overlay([slow, curve_of([[(1100, 70.0), (1300, 70.0)]])], [1], 100)
  expect levels(both.map(band => band.seats[0]))
    == ["1000: 70.0", "1100: 70.0", "1200: gap", "1300: gap"]
  expect levels(average_curve(both)) == ["1100: 70.0"]
  expect average_curve(overlay([slow, []], [1], 100)).is_empty()
  expect overlay([[], []], [1], 100).is_empty()
}

type Few = Int where 0 <= it <= 2
data Heard { seat: Few, run: Few, band: Few, decibels: u8 }

test "the average agrees with the ticket's words, worked out from the samples" (
  drawn: List<Heard>,
  unheard: List<(Few, Few, Few)>,
) {
  // Every seat has most runs in most bands, or the average would nearly always be a gap.
  usual =
    List.filled_by(27, at => Heard { seat: at % 3, run: at / 3 % 3, band: at / 9, decibels: 140 })
  samples = (usual + drawn).filter(it => not unheard.has((it.seat, it.run, it.band)))
  curves = List.filled_by(3, seat => curve_of(List.filled_by(3, run => {
    own = samples.filter(it => it.seat == seat and it.run == run)
    own.map(it => (Rpm(it.band * 100), Level(F64(it.decibels) / 2.0)))
  })))

  for band in overlay(curves, [1, 2, 3], 100) {
    var energies = List<F64>(), used = 0
    for run in 0..3 {
      here = samples.filter(it => it.run == run and it.band * 100 == band.average.from)
      seats = List.filled_by(3, seat => here.filter(it => it.seat == seat))
      if seats.any(own => own.is_empty()) { continue }
      energies.push(
        seats.sum(own => own.sum(it => 10.0.pow(F64(it.decibels) / 20.0)) / F64(own.size)) / 3.0
      )
      used += here.size
    }

    expect band.average.run_count() == energies.size and band.average.sample_count() == used
    if band.average.level() is some(level) {
      expect level.is_near(10.0 * (energies.sum() / F64(energies.size)).log10(), 1e-9)
    } else {
      expect energies.is_empty()
    }
  }
}

fn peaks_over(base: F64, rises: [F64]) -> List<Peak> {
  levels = rises.flat_map(rise => [base, base + rise]) + [base]
  samples = List.filled_by(levels.size, band => (Rpm(band * 100), Level(levels[band])))
  peaks.find_peaks(curve_of([samples]), 2.0)
}

test "peaks are ranked across the seats, and a tie goes to the earlier one" (
  first: u8,
  second: u8,
) {
  seats = [peaks_over(F64(first) / 10.0, [3.0, 8.1]), peaks_over(F64(second) / 10.0, [8.1, 9.0])]
  expect rank_peaks(seats).map(it => (it.seat, it.peak.point.from))
    == [(1, 300), (0, 300), (1, 100), (0, 100)]
}
