// A curve that's kept from one drive, to compare later drives with. It holds the samples, so that
// it can be put in bands of any width.
import ./bands { Share, Width, split_into_bands }
import ./cabin
import ./curve { Point, average_band, mean_as_energy }
import ./peaks { LeastProminence, find_peaks }
import ./runs { Run }
import ./subject { Subject }
import ./sweeps { Sample }
import ./units { Level, Rpm }

// One microphone's samples of each accepted run. They're bare pairs, to take little room in
// storage.
pub type Recording = List<List<(Rpm, Level)>>

// Only a cabin average has several recordings, and they're of the same runs.
pub data KeptCurve { subject: Subject, recordings: List<Recording>, is_example: Bool }
  where recordings.size > 0 and recordings.all(it => it.size == recordings[0].size)

pub fn record(runs: [Run]) -> Recording {
  // It has every sample of each accepted run, and nothing else.
  spec counted = runs.filter(run => run.is_accepted)
  claim result.size == counted.size and every index, run in counted {
    identical(result[index], run.samples.map(it => (it.rpm, it.level)))
  }

  runs.filter(run => run.is_accepted).map(run => run.samples.map(it => (it.rpm, it.level)))
}

pub fn KeptCurve.name(self) -> Text {
  match @subject {
    :only_microphone => "Before"
    :microphone(name) => "Before, {name}"
    :cabin(_) | :unnamed_cabin(_) => "Before, cabin average"
  }
}

// Its runs are numbered from 1, whatever numbers they had in their drive.
pub fn KeptCurve.curve(self, width: Width) -> List<Point> {
  // Its bands are those that any curve of this width has.
  claim every point in result { point.from % width == 0 and point.to == point.from + width }

  if @subject is :only_microphone | :microphone(_) { return curve_of(@recordings[0], width) }
  curves = @recordings.map(recording => curve_of(recording, width))
  numbers = List.filled_by(@recordings[0].size, index => index + 1)
  cabin.average_curve(cabin.overlay(curves, numbers, width))
}

// No band depends on when a sample was taken.
fn as_sample(pair: (Rpm, Level)) -> Sample { Sample { time: 0, rpm: pair.0, level: pair.1 } }

fn curve_of(recording: Recording, width: Width) -> List<Point> {
  // Every kept sample has a band.
  claim every run in recording {
    every sample in run { result.any(point => point.from <= sample.0 < point.to) }
  }

  // Each run's level there is the energy mean of its own kept samples.
  claim every point in result {
    point.runs.size == recording.size and every index, run in point.runs {
      own = recording[index].map(as_sample).filter(it => point.from <= it.rpm < point.to)
      (run.level is none) == own.is_empty()
        and if run.level is some(level) {
          identical(level, mean_as_energy(own.map(it => F64(it.level))))
        }
    }
  }

  shares = List.filled_by(recording.size, index => Share {
    run_number: index + 1,
    samples: recording[index].map(as_sample),
  })

  split = split_into_bands(shares, width)
  points = split.map(average_band)
  prove every index, run in recording {
    every at, sample in run {
      shares[index].samples[at].rpm == sample.0
        and points.get((sample.0 - split[0].from) / width) is some(point)
        and point.from <= sample.0 < point.to
    }
  }

  points
}

// The current curve, with gaps added at its ends until it has every band of the kept one too.
pub fn widen(now: [Point], kept: [Point], width: Width) -> List<Point> {
  (first, last) = (now.first() else return [], now.last() else return [])
  below = max(first.from - (kept.first()?.from else first.from), 0) / width
  above = max((kept.last()?.from else last.from) - last.from, 0) / width
  List.filled_by(below, index => cabin.gap(first.from - (below - index) * width, width, []))
    + now
    + List.filled_by(above, index => cabin.gap(last.to + index * width, width, []))
}

// The level that a curve has in the same band as this point.
pub fn level_beside(points: [Point], point: Point) -> F64? {
  (try points.first_where(it => it.from == point.from)).level()
}

// Now minus before, so a fix that works gives less than zero.
pub fn change(now: Point, kept: [Point]) -> F64? {
  claim if result is some(difference) {
    any other in kept {
      other.from == now.from
        and now.level() is some(level)
        and other.level() is some(was)
        and identical(difference, level - was)
    }
  }

  // It's only missing where one of the curves has no level.
  claim if result is none {
    now.average is none
      or kept.all(other => other.from != now.from)
      or kept.any(other => other.from == now.from and other.average is none)
  }

  (try now.level()) - (try level_beside(kept, now))
}

// The speed of the kept curve's boom. There's no change if that band is now a gap.
pub data OldBoom { rpm: F64, change: F64? }

// Between unlike microphones, a change would pass for what a fix did, so none is given.
pub type Comparison = alike(boom: OldBoom?) | unlike(kept: Subject, now: Subject)

pub data Compared { subject: Subject, points: List<Point> }

pub fn compare(now: Compared, kept: Compared, least: LeastProminence) -> Comparison {
  // Names count in any order. If either side has none, only their number does.
  claim (result is :alike(_)) == match (kept.subject.names(), now.subject.names()) {
    (some(kept_names), some(names)) => is_permutation(kept_names, names)
    (some(names), none) => names.size == unnamed_count(now.subject)
    (none, some(names)) => names.size == unnamed_count(kept.subject)
    (none, none) => unnamed_count(kept.subject) == unnamed_count(now.subject)
  }

  // No change is ever given if a microphone is named on one side and missing from the other.
  claim if kept.subject.names() is some(kept_names) and now.subject.names() is some(names) {
    result is :unlike(_, _)
      or (kept_names.all(name => names.has(name)) and names.all(name => kept_names.has(name)))
  }

  claim if result is :unlike(kept_subject, subject) {
    kept_subject == kept.subject and subject == now.subject
  }

  is_alike = if kept.subject.names() is some(kept_names) and now.subject.names() is some(names) {
    kept_names.sorted() == names.sorted()
  } else {
    kept.subject.count() == now.subject.count()
  }

  if not is_alike { return :unlike(kept.subject, now.subject) }
  :alike(find_old_boom(now.points, kept.points, least))
}

fn find_old_boom(now: [Point], kept: [Point], least: LeastProminence) -> OldBoom? {
  boom = (try find_peaks(kept, least).first()).point
  same = now.find_where(point => point.from == boom.from)
  OldBoom {
    rpm: boom.center(),
    change: if same is some(at) { change(now[at], kept) } else { none },
  }
}

// How many microphones a curve is of, if they have no names.
spec fn unnamed_count(subject: Subject) -> Int {
  if subject is :unnamed_cabin(count) { count } else { 1 }
}
