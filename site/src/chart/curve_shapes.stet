// The shapes of the averaged curve, which the page and the exported picture both draw.
import ../pipeline/curve { Point }
import ../pipeline/peaks { Peak }
import ../pipeline/shown { ShownCurve }
import ./axis
import ./frame { Dot, Frame }

// It reaches from the first band's start to the last one's end, with room for the peaks' labels.
// It takes in the kept curve too.
pub fn frame_for(shown: ShownCurve, kept: [Point] = []) -> Frame {
  Frame {
    x: axis.spanning((shown.points + kept).flat_map(point => [F64(point.from), F64(point.to)])),
    y: axis.around(shown.levels() + kept.filter_map(point => point.level()), headroom: 0.16),
  }
}

// A band's level is drawn at its center.
pub fn mean(points: [Point]) -> List<Dot?> {
  claim result.size == points.size
  claim every index, dot in result { (dot is none) == (points[index].average is none) }

  points.map(point => point.level().map(y => Dot { x: point.center(), y }))
}

pub fn one_run(points: [Point], number: Int) -> List<Dot?> {
  points.map(point => {
    run = try point.runs.first_where(it => it.run_number == number)
    Dot { x: point.center(), y: try run.level }
  })
}

pub fn spread(points: [Point]) -> List<(Dot, Dot)?> {
  points.map(point => {
    average = try point.average
    (Dot { x: point.center(), y: average.lowest }, Dot { x: point.center(), y: average.highest })
  })
}

// The bands that some of the accepted runs reached, but not all.
pub fn partial(points: [Point]) -> List<Dot> {
  mean(points.filter(point => point.lacks_a_run())).filter_map(dot => dot)
}

// Where each stretch of empty bands begins and ends.
pub fn gaps(shown: ShownCurve) -> List<(F64, F64)> {
  var found = List<(F64, F64)>()
  for point in shown.empty_bands() {
    if found.last() is some((from, to)) and to == F64(point.from) {
      found[found.size - 1] = (from, F64(point.to))
    } else {
      found.push((F64(point.from), F64(point.to)))
    }
  }

  found
}

// The peaks that get a label, which are the five most prominent that have room for one. The tables
// have them all. Several microphones' peaks are often of one height, and so need more room.
pub fn labeled(frame: Frame, peaks: [Peak]) -> List<Peak> {
  var chosen = List<Peak>()
  for peak in peaks {
    room = if peak.microphone is none { 0.14 } else { 0.22 }
    place = frame.x.share(peak.point.center())
    has_room = chosen.all(other => (frame.x.share(other.point.center()) - place).abs() > room)
    if has_room and chosen.size < 5 { chosen.push(peak) }
  }

  chosen
}
