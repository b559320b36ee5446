// The shapes of the averaged curve, which the page and the exported picture both draw.
import ../pipeline/cabin { CabinBand }
import ../pipeline/curve { Point }
import ../pipeline/peaks { Peak }
import ./axis
import ./frame { Dot, Frame }

// It reaches from the first band's start to the last one's end, with room for the peaks' labels.
// It takes in the curve that's kept as "before" too.
pub fn frame_for(points: [Point], before: [Point] = []) -> Frame {
  levels = points.filter_map(point => point.average).flat_map(it => [it.lowest, it.highest])
  frame_around(points, levels, before)
}

// Curves that are laid over each other are drawn without their spreads.
pub fn frame_for_overlay(bands: [CabinBand], before: [Point] = []) -> Frame {
  levels = bands.flat_map(band => band.levels().filter_map(level => level))
  frame_around(bands.map(band => band.average), levels, before)
}

fn frame_around(points: [Point], levels: [F64], before: [Point]) -> Frame {
  Frame {
    x: axis.spanning((points + before).flat_map(point => [F64(point.from), F64(point.to)])),
    y: axis.around(levels + before.filter_map(point => point.level()), headroom: 0.16),
  }
}

// A band's level is drawn at its center.
pub fn mean(points: [Point]) -> List<Dot?> {
  claim result.size == points.size
  claim every index, dot in result { (dot is none) == (points[index].average is none) }

  points.map(point => point.level().map(y => Dot { x: point.center(), y }))
}

pub fn one_run(points: [Point], number: Int) -> List<Dot?> {
  points.map(point => {
    run = try point.runs.first_where(it => it.run_number == number)
    Dot { x: point.center(), y: try run.level }
  })
}

pub fn spread(points: [Point]) -> List<(Dot, Dot)?> {
  points.map(point => {
    average = try point.average
    (Dot { x: point.center(), y: average.lowest }, Dot { x: point.center(), y: average.highest })
  })
}

// The bands that some of the accepted runs reached, but not all.
pub fn partial(points: [Point]) -> List<Dot> {
  mean(points.filter(point => point.lacks_a_run())).filter_map(dot => dot)
}

// Where each stretch of empty bands begins and ends.
pub fn gaps(points: [Point]) -> List<(F64, F64)> {
  var found = List<(F64, F64)>()
  for point in points.filter(it => it.average is none) {
    if found.last() is some((from, to)) and to == F64(point.from) {
      found[found.size - 1] = (from, F64(point.to))
    } else {
      found.push((F64(point.from), F64(point.to)))
    }
  }

  found
}

// The stretches in which no microphone has a sample.
pub fn overlay_gaps(bands: [CabinBand]) -> List<(F64, F64)> {
  gaps(bands.filter(band => band.is_empty()).map(band => band.average))
}

// The peaks that get a label, which are the five most prominent that have room for one. The tables
// have them all. Several microphones' peaks are often of one height, and so need more room.
pub fn labeled(frame: Frame, peaks: [Peak], is_overlaid: Bool = false) -> List<Peak> {
  room = if is_overlaid { 0.22 } else { 0.14 }
  var chosen = List<Peak>()
  for peak in peaks {
    place = frame.x.share(peak.point.center())
    has_room = chosen.all(other => (frame.x.share(other.point.center()) - place).abs() > room)
    if has_room and chosen.size < 5 { chosen.push(peak) }
  }

  chosen
}
