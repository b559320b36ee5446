// Finds the booms, which are the places where the curve stands well above its surroundings.
import ./curve { Point }

// How many decibels a peak has to stand out by.
pub type LeastProminence = F64 where 0.5 <= it <= 10.0

pub data Peak {
  point: Point,
  level: F64,
  // How far the curve falls on both sides before it gets any higher than this, or ends.
  prominence: F64,
  // The true top may then be in the gap.
  is_beside_gap: Bool,
  // Whose curve it's on, if several are laid over each other.
  microphone: Text? = none,
}

// Each cylinder of a four-stroke engine fires on every second turn. That's usually what drives a
// boom, so this is the frequency at which to look for the resonance.
pub fn Peak.firing_hertz(self, cylinders: Int) -> F64 {
  @point.center() / 60.0 * F64(cylinders) / 2.0
}

// The most prominent comes first. The search steps over gaps, so that one can't hide a boom.
pub fn find_peaks(points: [Point], least_prominence: LeastProminence) -> List<Peak> {
  claim every peak in result {
    peak.prominence >= least_prominence and identical(peak.point.level(), some(peak.level))
  }

  levels = points.map(point => point.level())
  var peaks = List<Peak>()
  for index, point in points {
    level = point.level() else continue
    if index == 0 or index == points.size - 1 { continue }

    // Of two bands that tie, the slower is the peak.
    fall_before = fall(level, levels[..index].reversed(), other => other >= level)
    fall_after = fall(level, levels[index + 1..], other => other > level)
    prominence = min(fall_before, fall_after)
    is_beside_gap = levels[index - 1] is none or levels[index + 1] is none
    if prominence >= least_prominence {
      peaks.push(Peak { point, level, prominence, is_beside_gap })
    }
  }

  peaks.sort_by(peak => -peak.prominence)
  peaks
}

// How far the levels get below `top` before one of them is higher.
fn fall(top: F64, levels: [F64?], is_higher: fn(F64) -> Bool) -> F64 {
  var lowest = top
  for measured in levels {
    level = measured else continue
    if is_higher(level) { break }
    lowest = min(lowest, level)
  }

  top - lowest
}
