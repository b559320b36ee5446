// Finds where missed pulses could hide a slowdown, so that no sample is used from there.
import ./glimpses { coarsest_tick, find_edge, rebound, rounding, take_glimpses, without_spikes }
import ./pulses { Mended, Repair }
import ./turns { Cycle }
import ./units { micros_per_second }

// Restored pulses give the mean speed over a hole, but not its shape. A hole this long can hide
// enough of a clear slowdown for the rest to go unseen, and that rest may be this far away.
const longest_safe_hole = micros_per_second / 10
const blind_reach = micros_per_second / 2

// How far a fall is followed on each side of a hole.
const trail_reach = 3 * micros_per_second

// A trail ends with a whole glimpse, which takes it past that reach. From 450 rpm up that's by less
// than 0.3 s, but a crawling shaft's glimpse can be of any length.
const longest_trail = trail_reach + 300_000

// A hole and its margins, in which the engine may have slowed down, whatever the readings show.
pub data BlindSpot { from: Int, to: Int }

// Where a slowdown that began or ended in a hole may have gone on.
pub data Trail { from: Int, to: Int }

// The missed pulses that leave long enough untimed to hide a slowdown.
pub fn find_holes(mended: Mended) -> List<Repair> {
  mended.repairs.filter(it => it.fault is :missed(_) and it.to - it.from >= longest_safe_hole)
}

pub fn blind_spot_around(hole: Repair) -> BlindSpot {
  BlindSpot { from: hole.from - blind_reach, to: hole.to + blind_reach }
}

// A hole can hide so much of a slowdown that the rest isn't found, however far that trails on. So
// this gives the stretch around each hole in which the speed isn't seen to rise. A fall that goes
// on out of reach lowers a reading at every smoothing.
pub fn find_trails(mended: Mended, cycle: Cycle, holes: [Repair]) -> List<Trail> {
  claim result.size == holes.size and every index, trail in result {
    holes[index].from - 3_300_000 <= trail.from and trail.to <= holes[index].to + 3_300_000
  }

  if holes.is_empty() { return [] }
  glimpses = take_glimpses(mended, cycle)
  speeds = without_spikes(glimpses)
  holes.map(hole => {
    earliest = glimpses.partition_point(it => it.to <= hole.from - trail_reach)
    before = glimpses.partition_point(it => it.to <= hole.from)
    after = glimpses.partition_point(it => it.from < hole.to)
    latest = glimpses.partition_point(it => it.from < hole.to + trail_reach)
    from = follow_fall(speeds[earliest..before], -1).map(at => glimpses[earliest + at].from)
      else hole.from
    to = follow_fall(speeds[after..latest], 1).map(at => glimpses[after + at].to) else hole.to
    Trail { from: max(from, hole.from - longest_trail), to: min(to, hole.to + longest_trail) }
  })
}

// Walks back up a fall from the last speed, or on down it from the first, until the speed rebounds.
// It returns the position of the fall's edge, or none if there are no speeds.
fn follow_fall(speeds: [F64], direction: Int) -> Size? {
  if speeds.is_empty() { return none }
  var far_end: Int = if direction < 0 { speeds.size - 1 } else { 0 }
  var index = far_end + direction
  while 0 <= index < speeds.size {
    loss = F64(direction) * (speeds[far_end] - speeds[index])
    if loss <= -rebound(speeds[far_end]) { break }
    if loss > 0.0 { far_end = index }
    index += direction
  }

  find_edge(speeds, Size(far_end), direction, rounding(speeds[far_end], coarsest_tick))
}
