// Glimpses are mean speeds over about 0.1 s, which Smoothing plays no part in. Slowdowns and trails
// are both found from them, so this also says how far their speeds can be trusted.
import ./pulses { Mended, Pulse }
import ./turns { Cycle }
import ./units { Time, micros_per_second }

// Times that are logged to 0.1 ms can put a glimpse of this length out by a thousandth.
const glimpse_length = micros_per_second / 10
const glimpse_error = 0.001
pub const coarsest_tick = 100

// At a low speed a glimpse may be as brief as this, since the same share of it is fewer rpm.
const briefest_glimpse = 60_000

// Glimpses overlap, and begin at least this far apart.
const stride = micros_per_second / 100

// Under this many cycles a minute, pulses can come so slowly that a glimpse's neighbors begin
// further off than this. They then can't tell bad timing from a real change of speed.
const low_pace = 1800.0
const farthest_neighbor = micros_per_second / 20

// A fall goes on through a rise of this many rpm.
const least_rebound = 12.0

// The mean speed over a few whole turns. Its `pace` is that speed in cycles a minute.
pub data Glimpse { from: Time, to: Time, rpm: F64, pace: F64 }

// No glimpse reaches across a dropout, or begins or ends at a restored pulse, whose time is a
// guess.
pub fn take_glimpses(mended: Mended, cycle: Cycle) -> List<Glimpse> {
  claim are_in_order(result)
  claim every glimpse in result {
    any last in 0..mended.pulses.size {
      any first in 0..last { is_mean_speed(glimpse, mended.pulses, first, last, cycle) }
    }
  }

  pulses = mended.pulses
  var glimpses = List<Glimpse>(), first = 0
  for last, end in pulses {
    invariant every index in first + 1..last { not pulses[index].follows_dropout }
    invariant every glimpse in glimpses { glimpse.to <= pulses[last - 1].time }

    if end.follows_dropout { first = last }

    // This leaves the fewest whole turns that last long enough, once there are that many.
    while first + cycle.pulses < last
        and end.time - pulses[first + cycle.pulses].time >= glimpse_length {
      first += 1
    }

    available = (last - first) / cycle.pulses
    if available == 0 { continue }
    fewer = slow_cycles(cycle.turns, end.time - pulses[last - cycle.pulses].time)
    cycles = min(fewer else available, available)
    start = pulses[last - cycles * cycle.pulses]
    span = end.time - start.time
    shortest = if fewer is none { glimpse_length } else { briefest_glimpse }
    if span < shortest or start.is_restored or end.is_restored { continue }
    if glimpses.last() is some(previous) and start.time - previous.from < stride { continue }
    rpm = F64(cycles * cycle.turns) * 60.0 / units.seconds(span)
    glimpses.push(Glimpse { from: start.time, to: end.time, rpm, pace: rpm / F64(cycle.turns) })
  }

  glimpses
}

// How many cycles make a glimpse, if one takes so long that more would round off too much. With a
// half, glimpses are twice as far apart at any speed, so they're cut short sooner.
table slow_cycles(turns: Int, micros: Int) -> Int? {
  _ | 75_000.. => 1
  2 | 60_000.. => 1
  2 | 40_000.. => 2
  _ | _        => none
}

// The median of each glimpse's speed and its neighbors', which one mistimed pulse doesn't move.
pub fn without_spikes(glimpses: [Glimpse]) -> List<F64> {
  claim result.size == glimpses.size

  // It leaves a steady fall as it is.
  claim every index in 1..glimpses.size - 1 {
    if glimpses[index - 1].rpm > glimpses[index].rpm > glimpses[index + 1].rpm {
      result[index] == glimpses[index].rpm
    }
  }

  List.filled_by(glimpses.size, index => {
    here = glimpses[index]
    (before, after) = (glimpses[max(index - 1, 0)], glimpses[min(index + 1, glimpses.size - 1)])
    if are_sparse(before, here, after) { return here.rpm }
    here.rpm.clamp(min(before.rpm, after.rpm), max(before.rpm, after.rpm))
  })
}

// The least change of speed that can't be put down to the timing.
pub fn rebound(rpm: F64) -> F64 {
  claim if 0.0 <= rpm <= 16_000.0 { result < 49.0 }

  max(3.0 * glimpse_error * rpm, least_rebound)
}

// How far apart two glimpses of one speed can be, if times are rounded to `tick`.
pub fn rounding(rpm: F64, tick: Int) -> F64 { 2.0 * rpm * F64(tick) / F64(glimpse_length) }

// The most ripple in a sound log. It comes from rounding to 0.1 ms, and from the throttle's moves.
pub fn sound_ripple(rpm: F64) -> F64 { max(0.6 * glimpse_error * rpm, 4.0) }

// Walks away from a fall's top or bottom until the speed has surely changed, and returns the
// position just past the last speed that was within `doubt` of it.
pub fn find_edge(speeds: [F64], start: Size, direction: Int, doubt: F64) -> Size {
  require start < speeds.size, direction is -1 | 1
  claim result < speeds.size and (if direction < 0 { result <= start } else { result >= start })

  var edge: Int = start, index: Int = start
  while 0 <= index + direction < speeds.size {
    change = (speeds[index] - speeds[start]).abs()
    if change >= rebound(speeds[start]) { break }
    index += direction
    if change <= doubt { edge = index }
  }

  Size(edge)
}

// How far a glimpse is from the line between its neighbors, on average. They're so close together
// that this comes from the timing, and hardly at all from the engine.
pub fn ripple_of(glimpses: [Glimpse]) -> F64 {
  var total = 0.0
  for index in 1..glimpses.size - 1 {
    (before, here, after) = (glimpses[index - 1], glimpses[index], glimpses[index + 1])
    if are_sparse(before, here, after) { continue }
    share = F64(here.middle() - before.middle()) / F64(after.middle() - before.middle())
    total += (here.rpm - before.rpm - share * (after.rpm - before.rpm)).abs()
  }

  total / F64(glimpses.size)
}

fn are_sparse(before: Glimpse, here: Glimpse, after: Glimpse) -> Bool {
  here.pace < low_pace and max(here.from - before.from, after.from - here.from) > farthest_neighbor
}

fn Glimpse.middle(self) -> Int { (@from + @to) / 2 }

// It lasts 0.1 s or more, or 0.075 s if it's one turn, or 0.06 s if it's up to two cycles with a
// half. It times whole turns between two logged pulses, with no dropout.
spec fn is_mean_speed(
  glimpse: Glimpse,
  pulses: [Pulse],
  first: Int,
  last: Int,
  cycle: Cycle,
) -> Bool {
  require 0 <= first < last < pulses.size

  (start, end, cycles) = (pulses[first], pulses[last], (last - first) / cycle.pulses)
  least_length = if cycle.turns == 2 and cycles <= 2 {
    60_000
  } else if cycles == 1 {
    75_000
  } else {
    100_000
  }

  last - first == cycles * cycle.pulses
    and not start.is_restored
    and not end.is_restored
    and every index in first + 1..last + 1 { not pulses[index].follows_dropout }
    and glimpse.from == start.time
    and glimpse.to == end.time
    and end.time - start.time >= least_length
    and identical(glimpse.pace, glimpse.rpm / F64(cycle.turns))
    and identical(
      glimpse.rpm,
      F64(cycles * cycle.turns) * 60.0 / (F64(end.time - start.time) / 1e6),
    )
}

pub spec fn are_in_order(glimpses: [Glimpse]) -> Bool {
  every later, after in glimpses {
    every before in glimpses[..later] { before.from < after.from and before.to < after.to }
  }
}
