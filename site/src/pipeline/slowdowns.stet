// Finds the clear slowdowns, in which the speed falls for 0.5 s or more and loses 100 rpm or more.
// Smoothing can hide one from the trace, so this goes by the pulses, and takes no setting for it.
import ./pulses { Mended, Pulse, Repair, find_tick }
import ./speed { BlindSpot, Cycle, PulsesPerTurn, cycle_of }
import ./units { Time, micros_per_second }

const shortest_slowdown = micros_per_second / 2

// A glimpse is a mean, which rounds off a slowdown's top and bottom. So only half of the 100 rpm
// has to show.
const least_loss = 50.0

// Under this many cycles a minute, one takes over 0.1 s, and a glimpse rounds off more.
const slow_pace = 600.0
const least_slow_loss = 42.0

// Times that are logged to 0.1 ms can put a glimpse of this length out by a thousandth.
const glimpse_length = micros_per_second / 10
const glimpse_error = 0.001
const coarsest_tick = 100

// At a low speed a glimpse may be as brief as this, since the same share of it is fewer rpm.
const briefest_glimpse = 60_000

// Glimpses overlap, and begin at least this far apart.
const stride = micros_per_second / 100

// Under this many cycles a minute, pulses can come so slowly that a glimpse's neighbors begin
// further off than this. They then can't tell bad timing from a real change of speed.
const low_pace = 1800.0
const farthest_neighbor = micros_per_second / 20

// A fall goes on through a rise of this many rpm.
const least_rebound = 12.0

// How far a slowdown's surroundings reach on each side.
const reach = 3 * micros_per_second

// A trail ends with a whole glimpse, which takes it past that reach. From 450 rpm up that's by less
// than 0.3 s, but a crawling shaft's glimpse can be of any length.
const longest_trail = reach + 300_000

// The climb beside a slowdown goes on while it gains this many rpm in this long. That's the slowest
// climb and the longest pause that a sweep can have.
const least_progress = 40.0
const patience = 2 * micros_per_second

// Bad timing alone can make a fall, but hardly ever one of this many times the ripple.
const least_ripples = 24.0

pub data Slowdown {
  // The whole of the real slowdown lies between these two, usually with about 0.1 s to spare.
  from: Time,
  to: Time,
  // When the climb that led up to it began, and when the one that followed it ended.
  climb_from: Time,
  climb_to: Time,
  // In rpm: how far the speed fell, and how far it rose before and after. Each rise takes in the
  // nearest seconds, and the whole of that climb.
  loss: F64,
  gain_before: F64,
  gain_after: F64,
}

// The mean speed over a few whole turns. Its `pace` is that speed in cycles a minute.
data Glimpse { from: Time, to: Time, rpm: F64, pace: F64 }

// The positions of the glimpses at which a fall begins and ends.
data Fall { top: Size, bottom: Size }

pub fn Slowdown.covers(self, time: Int) -> Bool { @from <= time <= @to }

pub fn find_slowdowns(mended: Mended, per_turn: PulsesPerTurn) -> List<Slowdown> {
  spec seen = take_glimpses(mended, cycle_of(per_turn))
  spec rpms = without_spikes(seen)

  // Each begins at least half a second before it ends, and loses at least 50 rpm, or 42 rpm if it
  // goes under 600 cycles a minute.
  claim every slowdown in result {
    slowdown.from + 500_000 <= slowdown.to and loses_enough(slowdown, seen)
  }

  // Wherever the glimpses fall for half a second and lose 50 rpm, a slowdown covers all of that,
  // unless the log is so jagged there that the fall could be ripple.
  claim every last in 0..seen.size {
    every first in 0..last {
      if falls_steadily(rpms, first, last) and seen[last].to - seen[first].from >= 500_000 {
        result.any(it => it.from <= seen[first].from and seen[last].to <= it.to)
          or find_falls(seen, rpms)
            .any(it => it.top <= first and last <= it.bottom and could_be_ripple(it, seen, rpms))
      }
    }
  }

  glimpses = take_glimpses(mended, cycle_of(per_turn))
  speeds = without_spikes(glimpses)
  falls = find_falls(glimpses, speeds)
  found = falls.filter_map(fall => as_slowdown(fall, glimpses, speeds))
  prove every fall in falls {
    (begins, ends) = (glimpses[fall.top].from, glimpses[fall.bottom].to)
    ends - begins < 500_000
      or could_be_ripple(fall, glimpses, speeds)
      or found.any(it => it.from <= begins and ends <= it.to)
  }

  prove every fall in falls {
    every last in fall.top..fall.bottom + 1 {
      glimpses[fall.top].from <= glimpses[last].from
        and glimpses[last].to <= glimpses[fall.bottom].to
    }
  }

  found
}

// A hole can hide so much of a slowdown that the rest isn't found, however far that trails on. So
// this gives the stretch around each hole in which the speed isn't seen to rise. A fall that goes
// on out of reach lowers a reading at every smoothing.
pub fn find_trails(mended: Mended, cycle: Cycle, holes: [Repair]) -> List<BlindSpot> {
  claim result.size == holes.size and every index, trail in result {
    holes[index].from - 3_300_000 <= trail.from and trail.to <= holes[index].to + 3_300_000
  }

  if holes.is_empty() { return [] }
  glimpses = take_glimpses(mended, cycle)
  speeds = without_spikes(glimpses)
  holes.map(hole => {
    earliest = glimpses.partition_point(it => it.to <= hole.from - reach)
    before = glimpses.partition_point(it => it.to <= hole.from)
    after = glimpses.partition_point(it => it.from < hole.to)
    latest = glimpses.partition_point(it => it.from < hole.to + reach)
    from = follow_fall(speeds[earliest..before], -1).map(at => glimpses[earliest + at].from)
      else hole.from
    to = follow_fall(speeds[after..latest], 1).map(at => glimpses[after + at].to) else hole.to
    BlindSpot { from: max(from, hole.from - longest_trail), to: min(to, hole.to + longest_trail) }
  })
}

// No glimpse reaches across a dropout, or begins or ends at a restored pulse, whose time is a
// guess.
fn take_glimpses(mended: Mended, cycle: Cycle) -> List<Glimpse> {
  claim are_in_order(result)
  claim every glimpse in result {
    any last in 0..mended.pulses.size {
      any first in 0..last { is_mean_speed(glimpse, mended.pulses, first, last, cycle) }
    }
  }

  pulses = mended.pulses
  var glimpses = List<Glimpse>(), first = 0
  for last, end in pulses {
    invariant every index in first + 1..last { not pulses[index].follows_dropout }
    invariant every glimpse in glimpses { glimpse.to <= pulses[last - 1].time }

    if end.follows_dropout { first = last }

    // This leaves the fewest whole turns that last long enough, once there are that many.
    while first + cycle.pulses < last
        and end.time - pulses[first + cycle.pulses].time >= glimpse_length {
      first += 1
    }

    available = (last - first) / cycle.pulses
    if available == 0 { continue }
    fewer = slow_cycles(cycle.turns, end.time - pulses[last - cycle.pulses].time)
    cycles = min(fewer else available, available)
    start = pulses[last - cycles * cycle.pulses]
    span = end.time - start.time
    shortest = if fewer is none { glimpse_length } else { briefest_glimpse }
    if span < shortest or start.is_restored or end.is_restored { continue }
    if glimpses.last() is some(previous) and start.time - previous.from < stride { continue }
    rpm = F64(cycles * cycle.turns) * 60.0 / units.seconds(span)
    glimpses.push(Glimpse { from: start.time, to: end.time, rpm, pace: rpm / F64(cycle.turns) })
  }

  glimpses
}

// How many cycles make a glimpse, if one takes so long that more would round off too much. With a
// half, glimpses are twice as far apart at any speed, so they're cut short sooner.
table slow_cycles(turns: Int, micros: Int) -> Int? {
  _ | 75_000.. => 1
  2 | 60_000.. => 1
  2 | 40_000.. => 2
  _ | _        => none
}

// The median of each glimpse's speed and its neighbors', which one mistimed pulse doesn't move.
fn without_spikes(glimpses: [Glimpse]) -> List<F64> {
  claim result.size == glimpses.size

  // It leaves a steady fall as it is.
  claim every index in 1..glimpses.size - 1 {
    if glimpses[index - 1].rpm > glimpses[index].rpm > glimpses[index + 1].rpm {
      result[index] == glimpses[index].rpm
    }
  }

  List.filled_by(glimpses.size, index => {
    here = glimpses[index]
    (before, after) = (glimpses[max(index - 1, 0)], glimpses[min(index + 1, glimpses.size - 1)])
    if are_sparse(before, here, after) { return here.rpm }
    here.rpm.clamp(min(before.rpm, after.rpm), max(before.rpm, after.rpm))
  })
}

// A fall lasts until the speed rebounds, or the log ends.
fn find_falls(glimpses: [Glimpse], speeds: [F64]) -> List<Fall> {
  require speeds.size == glimpses.size
  claim every fall in result { is_fall(fall, glimpses, speeds) }
  claim every last in 0..speeds.size {
    every first in 0..last {
      if falls_steadily(speeds, first, last) {
        result.any(it => it.top <= first and last <= it.bottom)
      }
    }
  }

  var falls = List<Fall>(), top = 0, bottom = 0
  for index, rpm in speeds {
    invariant 0 <= top <= bottom <= index
    invariant top == 0 or top == speeds.size or not (speeds[top] < speeds[top - 1])
    invariant if are_plausible(speeds) {
      every at in top..min(index + 1, speeds.size) { speeds[at] <= speeds[top] }
    }

    invariant if are_plausible(speeds) {
      every at in top..index { speeds[bottom] <= speeds[at] }
    }

    invariant if are_plausible(speeds) {
      every at in bottom..min(index + 1, speeds.size) { speeds[at] - speeds[bottom] < 49.0 }
    }

    invariant every last in 0..top {
      every first in 0..last {
        if falls_steadily(speeds, first, last) {
          falls.any(it => it.top <= first and last <= it.bottom)
        }
      }
    }

    if rpm < speeds[bottom] { bottom = index }
    next = speeds.get(index + 1)
    if next is some(it) and it < rpm { continue }
    if next is some(it) and it <= speeds[top] and it - speeds[bottom] < rebound(it) { continue }

    // A steady fall loses more than any rebound, so it lies between the top and the bottom.
    prove every last in top..index + 1 {
      every first in 0..last {
        if falls_steadily(speeds, first, last) {
          top <= first and last <= bottom and speeds[top] - speeds[bottom] >= 50.0
        }
      }
    } by {
      prove top <= first
      prove speeds[bottom] <= speeds[last] and speeds[first] <= speeds[top]
      prove speeds[first] - speeds[bottom] >= 50.0
      prove speeds[top] - speeds[bottom] >= 50.0
      prove first < bottom
      prove if bottom < last {
        speeds[bottom + 1] < speeds[bottom] and speeds[bottom] <= speeds[bottom + 1]
      }
    }

    least = if glimpses[bottom].pace < slow_pace { least_slow_loss } else { least_loss }
    if speeds[top] - speeds[bottom] >= least { falls.push(Fall { top, bottom }) }
    (top, bottom) = (index + 1, index + 1)
  }

  falls
}

// The least change of speed that can't be put down to the timing.
fn rebound(rpm: F64) -> F64 {
  claim if 0.0 <= rpm <= 16_000.0 { result < 49.0 }

  max(3.0 * glimpse_error * rpm, least_rebound)
}

// How far apart two glimpses of one speed can be, if times are rounded to `tick`.
fn rounding(rpm: F64, tick: Int) -> F64 { 2.0 * rpm * F64(tick) / F64(glimpse_length) }

// The most ripple in a sound log. It comes from rounding to 0.1 ms, and from the throttle's moves.
fn sound_ripple(rpm: F64) -> F64 { max(0.6 * glimpse_error * rpm, 4.0) }

// It's none if the fall is too brief, or could be nothing but a jagged log.
fn as_slowdown(fall: Fall, glimpses: [Glimpse], speeds: [F64]) -> Slowdown? {
  proved require speeds.size == glimpses.size
    and are_in_order(glimpses)
    and is_fall(fall, glimpses, speeds)
  spec begins = glimpses[fall.top].from
  spec ends = glimpses[fall.bottom].to
  claim if result is some(it) {
    it.from <= begins
      and ends <= it.to
      and it.from + 500_000 <= it.to
      and loses_enough(it, glimpses)
  } else {
    ends - begins < 500_000 or could_be_ripple(fall, glimpses, speeds)
  }

  (top, bottom) = (speeds[fall.top], speeds[fall.bottom])
  (earliest, latest) = surroundings(fall, glimpses)
  ripple = ripple_of(glimpses[earliest..latest])

  if top - bottom < least_ripples * (ripple - sound_ripple(top)) { return none }

  // Any glimpse that's this near the top or the bottom could be the real one. Rounding can drift
  // too slowly to show as ripple.
  tick = find_tick(glimpses[fall.top..fall.bottom + 1].map(it => it.to))
  doubt = min(max(10.0 * ripple, rounding(top, tick)), rounding(top, coarsest_tick))
  from = glimpses[find_edge(speeds, fall.top, -1, doubt)].from
  to = glimpses[find_edge(speeds, fall.bottom, 1, doubt)].to
  if to - from < shortest_slowdown { return none }

  foot = follow_climb(glimpses, speeds, fall.top, -1)
  summit = follow_climb(glimpses, speeds, fall.bottom, 1)
  Slowdown {
    from,
    to,
    climb_from: glimpses[foot].from,
    climb_to: glimpses[summit].to,
    loss: top - bottom,
    gain_before: top - (speeds[min(earliest, foot)..fall.top].min() else top),
    gain_after: (speeds[fall.bottom..max(latest, summit + 1)].max() else bottom) - bottom,
  }
}

// The positions of the glimpses that are within reach of a fall.
fn surroundings(fall: Fall, glimpses: [Glimpse]) -> (Size, Size) {
  require fall.top <= fall.bottom < glimpses.size
  claim never panics

  earliest = glimpses.partition_point(it => it.from < glimpses[fall.top].from - reach)
  (earliest, glimpses.partition_point(it => it.to <= glimpses[fall.bottom].to + reach))
}

// Walks back down a climb or on up it, until the speed stalls or turns, and returns the position
// of its far end.
fn follow_climb(glimpses: [Glimpse], speeds: [F64], start: Size, direction: Int) -> Size {
  var far_end: Int = start, milestone: Int = start, index: Int = start + direction
  while 0 <= index < speeds.size {
    gain = F64(direction) * (speeds[index] - speeds[far_end])
    has_stalled = (glimpses[index].from - glimpses[milestone].from).abs() > patience
    if has_stalled or gain <= -least_loss { break }
    if gain > 0.0 { far_end = index }
    if (speeds[far_end] - speeds[milestone]).abs() >= least_progress { milestone = far_end }
    index += direction
  }

  Size(far_end)
}

// Walks back up a fall from the last speed, or on down it from the first, until the speed rebounds.
// It returns the position of the fall's edge, or none if there are no speeds.
fn follow_fall(speeds: [F64], direction: Int) -> Size? {
  if speeds.is_empty() { return none }
  var far_end: Int = if direction < 0 { speeds.size - 1 } else { 0 }
  var index = far_end + direction
  while 0 <= index < speeds.size {
    loss = F64(direction) * (speeds[far_end] - speeds[index])
    if loss <= -rebound(speeds[far_end]) { break }
    if loss > 0.0 { far_end = index }
    index += direction
  }

  find_edge(speeds, Size(far_end), direction, rounding(speeds[far_end], coarsest_tick))
}

// Walks away from a fall's top or bottom until the speed has surely changed, and returns the
// position just past the last speed that was within `doubt` of it.
fn find_edge(speeds: [F64], start: Size, direction: Int, doubt: F64) -> Size {
  require start < speeds.size, direction is -1 | 1
  claim result < speeds.size and (if direction < 0 { result <= start } else { result >= start })

  var edge: Int = start, index: Int = start
  while 0 <= index + direction < speeds.size {
    change = (speeds[index] - speeds[start]).abs()
    if change >= rebound(speeds[start]) { break }
    index += direction
    if change <= doubt { edge = index }
  }

  Size(edge)
}

// How far a glimpse is from the line between its neighbors, on average. They're so close together
// that this comes from the timing, and hardly at all from the engine.
fn ripple_of(glimpses: [Glimpse]) -> F64 {
  var total = 0.0
  for index in 1..glimpses.size - 1 {
    (before, here, after) = (glimpses[index - 1], glimpses[index], glimpses[index + 1])
    if are_sparse(before, here, after) { continue }
    share = F64(here.middle() - before.middle()) / F64(after.middle() - before.middle())
    total += (here.rpm - before.rpm - share * (after.rpm - before.rpm)).abs()
  }

  total / F64(glimpses.size)
}

fn are_sparse(before: Glimpse, here: Glimpse, after: Glimpse) -> Bool {
  here.pace < low_pace and max(here.from - before.from, after.from - here.from) > farthest_neighbor
}

fn Glimpse.middle(self) -> Int { (@from + @to) / 2 }

// It lasts 0.1 s or more, or 0.075 s if it's one turn, or 0.06 s if it's up to two cycles with a
// half. It times whole turns between two logged pulses, with no dropout.
spec fn is_mean_speed(
  glimpse: Glimpse,
  pulses: [Pulse],
  first: Int,
  last: Int,
  cycle: Cycle,
) -> Bool {
  require 0 <= first < last < pulses.size

  (start, end, cycles) = (pulses[first], pulses[last], (last - first) / cycle.pulses)
  least_length = if cycle.turns == 2 and cycles <= 2 {
    60_000
  } else if cycles == 1 {
    75_000
  } else {
    100_000
  }

  last - first == cycles * cycle.pulses
    and not start.is_restored
    and not end.is_restored
    and every index in first + 1..last + 1 { not pulses[index].follows_dropout }
    and glimpse.from == start.time
    and glimpse.to == end.time
    and end.time - start.time >= least_length
    and identical(glimpse.pace, glimpse.rpm / F64(cycle.turns))
    and identical(
      glimpse.rpm,
      F64(cycles * cycle.turns) * 60.0 / (F64(end.time - start.time) / 1e6),
    )
}

spec fn are_in_order(glimpses: [Glimpse]) -> Bool {
  every later, after in glimpses {
    every before in glimpses[..later] { before.from < after.from and before.to < after.to }
  }
}

spec fn is_fall(fall: Fall, glimpses: [Glimpse], speeds: [F64]) -> Bool {
  fall.top <= fall.bottom < speeds.size == glimpses.size
    and speeds[fall.top] - speeds[fall.bottom]
      >= (if glimpses[fall.bottom].pace < 600.0 { 42.0 } else { 50.0 })
}

spec fn loses_enough(slowdown: Slowdown, glimpses: [Glimpse]) -> Bool {
  slowdown.loss >= 50.0
    or (slowdown.loss >= 42.0 and any glimpse in glimpses {
      glimpse.pace < 600.0 and glimpse.to <= slowdown.to and slowdown.from <= glimpse.from
    })
}

// Any faster, and the timing alone could account for 50 rpm.
spec fn are_plausible(speeds: [F64]) -> Bool {
  every rpm in speeds { 0.0 <= rpm <= 16_000.0 }
}

// Each speed is lower than the one before, and they lose 50 rpm in all.
spec fn falls_steadily(speeds: [F64], first: Int, last: Int) -> Bool {
  require 0 <= first < last < speeds.size

  are_plausible(speeds)
    and speeds[first] - speeds[last] >= 50.0
    and every index in first..last { speeds[index + 1] < speeds[index] }
}

// The ripple round it is more than a sound log has, by over a 24th of what the fall loses.
spec fn could_be_ripple(fall: Fall, glimpses: [Glimpse], speeds: [F64]) -> Bool {
  opaque

  if not (fall.top <= fall.bottom < speeds.size == glimpses.size) { return false }
  (top, (earliest, latest)) = (speeds[fall.top], surroundings(fall, glimpses))
  earliest <= latest <= glimpses.size
    and top - speeds[fall.bottom]
      < 24.0 * (ripple_of(glimpses[earliest..latest]) - sound_ripple(top))
}
