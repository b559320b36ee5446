// Lays several microphones' curves over each other, and averages them into one for the cabin.
import ./bands { Width }
import ./curve { Point, RunLevel, average_of, energy_mean, is_spread_of, mean_as_energy }
import ./peaks { Peak }

// One of several microphones, with its curve.
pub data Seat { key column: Int, name: Text, points: List<Point> }

// One band of the cabin average, and the same band of each curve that it's made from.
pub data CabinBand { average: Point, seats: List<Point> }

// A peak of the curve that has this position among those that were laid over each other.
pub data SeatPeak { seat: Size, peak: Peak }

// The cabin average's level, and then each seat's.
pub fn CabinBand.levels(self) -> List<F64?> {
  [@average.level()] + @seats.map(point => point.level())
}

pub fn CabinBand.is_empty(self) -> Bool { @seats.all(point => point.average is none) }

// It has every band that any curve reached. Each curve is of the runs that have these numbers.
pub fn overlay(curves: [List<Point>], run_numbers: [Int], width: Width) -> List<CabinBand> {
  require every points in curves {
    every point in points { point.from % width == 0 and has_runs(point, run_numbers) }
  }

  claim every index, band in result {
    band.average.from == result[0].average.from + index * width
      and band.average.to == band.average.from + width
  }

  claim if result.first() is some(band) { band.average.from % width == 0 }
  claim every points in curves {
    every point in points {
      result.size > 0
        and result[0].average.from <= point.from <= result[result.size - 1].average.from
    }
  }

  // Each seat has its own curve's point for that band, or else a gap.
  claim every band in result {
    band.seats.size == curves.size and every seat, point in band.seats {
      if curves[seat].first_where(it => it.from == band.average.from) is some(own) {
        identical(point, own)
      } else {
        point.average is none and point.runs.all(run => run.level is none)
      }
    }
  }

  claim every band in result { is_cabin_average(band.average, band.seats, run_numbers) }

  starts = curves.flat_map(points => points.map(point => point.from))
  (first, last) = (starts.min() else return [], starts.max() else return [])
  prove first % width == 0 and last % width == 0
  prove first + (last - first) / width * width == last
  List.filled_by((last - first) / width + 1, index => {
    blank = gap(first + index * width, width, run_numbers)
    seats = curves.map(points => points.first_where(point => point.from == blank.from) else blank)
    CabinBand { average: average_seats(blank, seats), seats }
  })
}

fn has_runs(point: Point, numbers: [Int]) -> Bool {
  point.runs.size == numbers.size and every at, run in point.runs { run.run_number == numbers[at] }
}

pub fn gap(from: Int, width: Width, run_numbers: [Int]) -> Point {
  runs = run_numbers.map(run_number => RunLevel { run_number, level: none, sample_count: 0 })
  Point { from, to: from + width, runs, average: none }
}

// Fills in a band that's blank so far.
fn average_seats(blank: Point, seats: [Point]) -> Point {
  require not seats.is_empty() and every seat in seats { seat.runs.size == blank.runs.size }
  claim result.from == blank.from and result.to == blank.to
  claim is_cabin_average(result, seats, blank.runs.map(run => run.run_number))

  runs = List.filled_by(blank.runs.size, at => average_run(blank.runs[at].run_number, seats, at))
  Point { ..blank, runs, average: average_of(runs.filter_map(run => run.level)) }
}

fn average_run(run_number: Int, seats: [Point], at: Size) -> RunLevel {
  require every seat in seats { at < seat.runs.size }
  claim result.run_number == run_number and is_of_every_seat(result, seats, at)

  if seats.any(seat => seat.runs[at].level is none) {
    return RunLevel { run_number, level: none, sample_count: 0 }
  }

  RunLevel {
    run_number,
    level: energy_mean(seats.filter_map(seat => seat.runs[at].level)),
    sample_count: Size(seats.sum(seat => Int(seat.runs[at].sample_count))),
  }
}

// The cabin average as a curve of its own, which goes from its slowest sample to its fastest.
pub fn average_curve(bands: [CabinBand]) -> List<Point> {
  claim every point in result { bands.any(band => identical(point, band.average)) }
  claim every band in bands {
    band.average.average is none or result.any(point => identical(point, band.average))
  }

  first = bands.find_where(band => band.average.average is not none) else return []
  last = bands.find_last_where(band => band.average.average is not none) else return []
  bands[first..last + 1].map(band => band.average)
}

// Whether this seat has no sample of a run in a band, where another seat has.
pub fn costs_a_run(bands: [CabinBand], seat: Size) -> Bool {
  bands.any(band => any at, run in band.seats[seat].runs {
    run.level is none and band.seats.any(other => other.runs[at].level is not none)
  })
}

// The most prominent comes first, and of those that tie, the earlier seat's.
pub fn rank_peaks(seats: [List<Peak>]) -> List<SeatPeak> {
  claim result.size == seats.sum(peaks => peaks.size)
  claim every it in result {
    it.seat < seats.size and seats[it.seat].any(peak => identical(peak, it.peak))
  }

  var ranked = List<SeatPeak>()
  for seat, peaks in seats { ranked.append(peaks.map(peak => SeatPeak { seat, peak })) }

  // Equal rises from different levels differ in their last bits, which mustn't settle a tie.
  ranked.sort_by(it => -it.peak.prominence.round_to(6))
  ranked
}

// The runs that count are averaged as any curve's are, each with one level.
spec fn is_cabin_average(point: Point, seats: [Point], run_numbers: [Int]) -> Bool {
  levels = point.runs.filter_map(run => run.level)
  point.runs.size == run_numbers.size
    and every at, run in point.runs {
      run.run_number == run_numbers[at] and is_of_every_seat(run, seats, at)
    }
    and (point.average is none) == levels.is_empty()
    and if point.average is some(average) {
      identical(average.level, mean_as_energy(levels)) and is_spread_of(average, levels)
    }
}

// A run counts with one level from every seat, however many samples each has, or not at all.
spec fn is_of_every_seat(run: RunLevel, seats: [Point], at: Int) -> Bool {
  if not (every seat in seats { 0 <= at < seat.runs.size }) { return false }
  if run.level is some(level) {
    every seat in seats { seat.runs[at].level is not none }
      and identical(level, mean_as_energy(seats.filter_map(seat => seat.runs[at].level)))
      and run.sample_count == seats.sum(seat => Int(seat.runs[at].sample_count))
  } else {
    run.sample_count == 0 and any seat in seats { seat.runs[at].level is none }
  }
}
