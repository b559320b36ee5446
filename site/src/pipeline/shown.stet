// What the Curve stage shows. It's chosen once, in analysis.stet, and the chart, the tables and the
// exports all go by it.
import ./cabin { CabinBand, Seat }
import ./curve { Point }
import ./peaks { LeastProminence, Peak, find_peaks }
import ./subject { Subject }

pub data ShownCurve {
  subject: Subject,
  // Those of the noise log's columns that `points` is made from.
  columns: List<Int>,
  points: List<Point>,
  // With all the microphones shown, `points` is their cabin average, and this is laid over it.
  overlay: Overlay? = none,
}

// Each band has a point for each seat.
pub data Overlay { seats: List<Seat>, bands: List<CabinBand> }

pub fn of_only_microphone(take points: List<Point>) -> ShownCurve {
  ShownCurve { subject: :only_microphone, columns: [0], points }
}

pub fn of_seat(seat: Seat) -> ShownCurve {
  ShownCurve { subject: :microphone(seat.name), columns: [seat.column], points: seat.points }
}

pub fn of_cabin(seats: [Seat], bands: [CabinBand]) -> ShownCurve {
  averaging(seats, cabin.average_curve(bands))
}

pub fn of_all(seats: [Seat], bands: [CabinBand]) -> ShownCurve {
  var shown = averaging(seats, bands.map(band => band.average))
  shown.overlay = Overlay { seats, bands }
  shown
}

fn averaging(seats: [Seat], take points: List<Point>) -> ShownCurve {
  ShownCurve {
    subject: :cabin(seats.map(seat => seat.name)),
    columns: seats.map(seat => seat.column),
    points,
  }
}

pub fn ShownCurve.is_overlaid(self) -> Bool { @overlay is not none }

// The most prominent comes first. An overlay has its microphones' peaks, and not their average's.
// `by_column` has those for every microphone.
pub fn ShownCurve.peaks(self, least: LeastProminence, by_column: [List<Peak>]) -> List<Peak> {
  if @overlay is not some(overlay) { return find_peaks(@points, least) }
  cabin.rank_peaks(overlay.seats.map(seat => by_column[seat.column]))
    .map(it => Peak { ..it.peak, microphone: overlay.seats[it.seat].name })
}

// The levels that a chart has to take in. An overlay is drawn without spreads.
pub fn ShownCurve.levels(self) -> List<F64> {
  if @overlay is some(overlay) {
    return overlay.bands.flat_map(band => band.levels().filter_map(level => level))
  }

  @points.filter_map(point => point.average).flat_map(it => [it.lowest, it.highest])
}

// The bands in which nothing that's shown has a sample.
pub fn ShownCurve.empty_bands(self) -> List<Point> {
  if @overlay is some(overlay) {
    return overlay.bands.filter(band => band.is_empty()).map(band => band.average)
  }

  @points.filter(point => point.average is none)
}

// Whether any line that's shown has a band that only some of the runs reached.
pub fn ShownCurve.has_partial_band(self) -> Bool {
  @points.any(is_partial)
    or (@overlay is some(overlay) and overlay.seats.any(seat => seat.points.any(is_partial)))
}

fn is_partial(point: Point) -> Bool { point.average is not none and point.lacks_a_run() }

pub fn Overlay.names(self) -> List<Text> { @seats.map(seat => seat.name) }

pub fn Overlay.band_from(self, rpm: Int) -> read CabinBand? {
  @bands.first_where(band => band.average.from == rpm)
}
