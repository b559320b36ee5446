// A curve that's kept from one drive, to compare later drives with. It holds the samples, so that
// it can be put in bands of any width.
import json { Json }
import ./bands { Share, Width, split_into_bands }
import ./cabin
import ./curve { Point, average_band, mean_as_energy }
import ./peaks { LeastProminence, find_peaks }
import ./runs { Run }
import ./sweeps { Sample }
import ./units { Level, Rpm }

// Whose curve it is. A log of one microphone gives it no name.
pub type Subject = only_microphone | microphone(name: Text) | cabin

// One microphone's samples of each accepted run. They're bare pairs, to take little room in
// storage.
pub type Recording = List<List<(Rpm, Level)>>

// Only a cabin average has several recordings, and they're of the same runs. `cabin_names` says
// whose they are, unless it was saved by an older page.
pub data Before {
  subject: Subject,
  recordings: List<Recording>,
  is_example: Bool,
  cabin_names: List<Text> = [],
} where recordings.size > 0 and recordings.all(it => it.size == recordings[0].size)

pub Before is Json { is_saved = true }

// Those that a curve is of. A cabin average of one is no different from that microphone.
pub type Microphones = named(names: List<Text>) | unnamed(count: Size)

pub fn record(runs: [Run]) -> Recording {
  // It has every sample of each accepted run, and nothing else.
  spec counted = runs.filter(run => run.is_accepted)
  claim result.size == counted.size and every index, run in counted {
    identical(result[index], run.samples.map(it => (it.rpm, it.level)))
  }

  runs.filter(run => run.is_accepted).map(run => run.samples.map(it => (it.rpm, it.level)))
}

pub fn Before.name(self) -> Text {
  match @subject {
    :only_microphone => "Before"
    :microphone(name) => "Before, {name}"
    :cabin => "Before, cabin average"
  }
}

pub fn Before.microphones(self) -> Microphones {
  match @subject {
    :microphone(name) => :named([name])
    :cabin if not @cabin_names.is_empty() => :named(@cabin_names)
    else => :unnamed(@recordings.size)
  }
}

fn Microphones.count(self) -> Size {
  match self {
    :named(names) => names.size
    :unnamed(count) => count
  }
}

// Its runs are numbered from 1, whatever numbers they had in their drive.
pub fn Before.curve(self, width: Width) -> List<Point> {
  // Its bands are those that any curve of this width has.
  claim every point in result { point.from % width == 0 and point.to == point.from + width }

  if @subject is not :cabin { return curve_of(@recordings[0], width) }
  curves = @recordings.map(recording => curve_of(recording, width))
  numbers = List.filled_by(@recordings[0].size, index => index + 1)
  cabin.average_curve(cabin.overlay(curves, numbers, width))
}

// No band depends on when a sample was taken.
fn as_sample(pair: (Rpm, Level)) -> Sample { Sample { time: 0, rpm: pair.0, level: pair.1 } }

fn curve_of(recording: Recording, width: Width) -> List<Point> {
  // Every kept sample has a band.
  claim every run in recording {
    every sample in run { result.any(point => point.from <= sample.0 < point.to) }
  }

  // Each run's level there is the energy mean of its own kept samples.
  claim every point in result {
    point.runs.size == recording.size and every index, run in point.runs {
      own = recording[index].map(as_sample).filter(it => point.from <= it.rpm < point.to)
      (run.level is none) == own.is_empty()
        and if run.level is some(level) {
          identical(level, mean_as_energy(own.map(it => F64(it.level))))
        }
    }
  }

  shares = List.filled_by(recording.size, index => Share {
    run_number: index + 1,
    samples: recording[index].map(as_sample),
  })

  split = split_into_bands(shares, width)
  points = split.map(average_band)
  prove every index, run in recording {
    every at, sample in run {
      shares[index].samples[at].rpm == sample.0
        and points.get((sample.0 - split[0].from) / width) is some(point)
        and point.from <= sample.0 < point.to
    }
  }

  points
}

// The current curve, with gaps added at its ends until it has every band of the kept one too.
pub fn widen(now: [Point], before: [Point], width: Width) -> List<Point> {
  (first, last) = (now.first() else return [], now.last() else return [])
  below = max(first.from - (before.first()?.from else first.from), 0) / width
  above = max((before.last()?.from else last.from) - last.from, 0) / width
  List.filled_by(below, index => cabin.gap(first.from - (below - index) * width, width, []))
    + now
    + List.filled_by(above, index => cabin.gap(last.to + index * width, width, []))
}

// The level that a curve has in the same band as this point.
pub fn level_beside(points: [Point], point: Point) -> F64? {
  (try points.first_where(it => it.from == point.from)).level()
}

// Now minus before, so a fix that works gives less than zero.
pub fn change(now: Point, before: [Point]) -> F64? {
  claim if result is some(difference) {
    any earlier in before {
      earlier.from == now.from
        and now.level() is some(level)
        and earlier.level() is some(was)
        and identical(difference, level - was)
    }
  }

  // It's only missing where one of the curves has no level.
  claim if result is none {
    now.average is none
      or before.all(earlier => earlier.from != now.from)
      or before.any(earlier => earlier.from == now.from and earlier.average is none)
  }

  (try now.level()) - (try level_beside(before, now))
}

// The speed of the kept curve's boom. There's no change if that band is now a gap.
pub data OldBoom { rpm: F64, change: F64? }

// Between unlike microphones, a change would pass for what a fix did, so none is given.
pub type Comparison = alike(boom: OldBoom?) | unlike(before: Microphones, now: Microphones)

pub data Compared { microphones: Microphones, points: List<Point> }

pub fn compare(now: Compared, before: Compared, least: LeastProminence) -> Comparison {
  // Names count in any order. If either side has none, only their number does.
  claim (result is :alike(_)) == match (before.microphones, now.microphones) {
    (:named(earlier), :named(later)) => is_permutation(earlier, later)
    (:named(names), :unnamed(count)) | (:unnamed(count), :named(names)) => names.size == count
    (:unnamed(earlier), :unnamed(later)) => earlier == later
  }

  // No change is ever given if a microphone is named on one side and missing from the other.
  claim if before.microphones is :named(earlier) and now.microphones is :named(later) {
    result is :unlike(_, _)
      or (earlier.all(name => later.has(name)) and later.all(name => earlier.has(name)))
  }

  claim if result is :unlike(earlier, later) {
    earlier == before.microphones and later == now.microphones
  }

  is_alike = if before.microphones is :named(earlier) and now.microphones is :named(later) {
    earlier.sorted() == later.sorted()
  } else {
    before.microphones.count() == now.microphones.count()
  }

  if not is_alike { return :unlike(before.microphones, now.microphones) }
  :alike(find_old_boom(now.points, before.points, least))
}

fn find_old_boom(now: [Point], before: [Point], least: LeastProminence) -> OldBoom? {
  boom = (try find_peaks(before, least).first()).point
  same = now.find_where(point => point.from == boom.from)
  OldBoom {
    rpm: boom.center(),
    change: if same is some(at) { change(now[at], before) } else { none },
  }
}
