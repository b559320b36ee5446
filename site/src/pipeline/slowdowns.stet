// Finds the clear slowdowns, in which the speed falls for 0.5 s or more and loses 100 rpm or more.
// Smoothing can hide one from the trace, so this goes by the pulses, and takes no setting for it.
import ./pulses { Mended }
import ./speed { PulsesPerTurn }
import ./units { Time, micros_per_second }

const shortest_slowdown = micros_per_second / 2

// A glimpse is a mean, which rounds off a slowdown's top and bottom. So only half of the 100 rpm
// has to show.
const least_loss = 50.0

// Times that are logged to 0.1 ms can put a glimpse of this length out by a thousandth.
const glimpse_length = micros_per_second / 10
const glimpse_error = 0.001

// Glimpses overlap, and begin at least this far apart.
const stride = micros_per_second / 100

// Under this speed, pulses can come so slowly that a glimpse's neighbors begin further off than
// this. They then can't tell bad timing from a real change of speed.
const low_rpm = 1800.0
const farthest_neighbor = micros_per_second / 20

// A fall goes on through a rise of this many rpm.
const least_rebound = 12.0

// How far a slowdown's surroundings reach on each side.
const reach = 3 * micros_per_second

// The climb beside a slowdown goes on while it gains this many rpm in this long. That's the slowest
// climb and the longest pause that a sweep can have.
const least_progress = 40.0
const patience = 2 * micros_per_second

// Bad timing alone can make a fall, but hardly ever one of this many times the ripple.
const least_ripples = 24.0

pub data Slowdown {
  // The whole of the real slowdown lies between these two, usually with about 0.1 s to spare.
  from: Time,
  to: Time,
  // When the climb that led up to it began, and when the one that followed it ended.
  climb_from: Time,
  climb_to: Time,
  // In rpm: how far the speed fell, and how far it rose before and after. Each rise takes in the
  // nearest seconds, and the whole of that climb.
  loss: F64,
  gain_before: F64,
  gain_after: F64,
}

// The mean speed over a few whole turns.
data Glimpse { from: Time, to: Time, rpm: F64 }

// The positions of the glimpses at which a fall begins and ends.
data Fall { top: Size, bottom: Size }

pub fn Slowdown.covers(self, time: Int) -> Bool { @from <= time <= @to }

pub fn find_slowdowns(mended: Mended, per_turn: PulsesPerTurn) -> List<Slowdown> {
  glimpses = take_glimpses(mended, per_turn)
  speeds = without_spikes(glimpses)
  find_falls(speeds).filter_map(fall => as_slowdown(fall, glimpses, speeds))
}

// No glimpse reaches across a dropout, or begins or ends at a restored pulse, whose time is a
// guess.
fn take_glimpses(mended: Mended, per_turn: PulsesPerTurn) -> List<Glimpse> {
  pulses = mended.pulses
  var glimpses = List<Glimpse>(), first = 0
  for last, end in pulses {
    if end.follows_dropout { first = last }

    // This leaves the fewest whole turns that last long enough, once there are that many.
    while first + per_turn < last and end.time - pulses[first + per_turn].time >= glimpse_length {
      first += 1
    }

    turns = (last - first) / per_turn
    start = pulses[last - turns * per_turn]
    span = end.time - start.time
    if span < glimpse_length or start.is_restored or end.is_restored { continue }
    if glimpses.last() is some(previous) and start.time - previous.from < stride { continue }
    rpm = F64(turns) * 60.0 / units.seconds(span)
    glimpses.push(Glimpse { from: start.time, to: end.time, rpm })
  }

  glimpses
}

// The median of each glimpse's speed and its neighbors', which one mistimed pulse doesn't move.
fn without_spikes(glimpses: [Glimpse]) -> List<F64> {
  List.filled_by(glimpses.size, index => {
    here = glimpses[index]
    (before, after) = (glimpses[max(index - 1, 0)], glimpses[min(index + 1, glimpses.size - 1)])
    if are_sparse(before, here, after) { return here.rpm }
    here.rpm.clamp(min(before.rpm, after.rpm), max(before.rpm, after.rpm))
  })
}

// A fall lasts until the speed rebounds, or the log ends.
fn find_falls(speeds: [F64]) -> List<Fall> {
  var falls = List<Fall>(), top = 0, bottom = 0
  for index, rpm in speeds {
    if rpm < speeds[bottom] { bottom = index }
    next = speeds.get(index + 1)
    if next is some(it) and it <= speeds[top] and it - speeds[bottom] < rebound(it) { continue }
    if speeds[top] - speeds[bottom] >= least_loss { falls.push(Fall { top, bottom }) }
    (top, bottom) = (index + 1, index + 1)
  }

  falls
}

// The least change of speed that can't be put down to the timing.
fn rebound(rpm: F64) -> F64 { max(3.0 * glimpse_error * rpm, least_rebound) }

// The most ripple in a sound log. It comes from rounding to 0.1 ms, and from the throttle's moves.
fn sound_ripple(rpm: F64) -> F64 { max(0.6 * glimpse_error * rpm, 4.0) }

// It's none if the fall is too brief, or could be nothing but a jagged log.
fn as_slowdown(fall: Fall, glimpses: [Glimpse], speeds: [F64]) -> Slowdown? {
  (top, bottom) = (speeds[fall.top], speeds[fall.bottom])
  earliest = glimpses.partition_point(it => it.from < glimpses[fall.top].from - reach)
  latest = glimpses.partition_point(it => it.to <= glimpses[fall.bottom].to + reach)
  ripple = ripple_of(glimpses[earliest..latest])

  if top - bottom < least_ripples * (ripple - sound_ripple(top)) { return none }

  // Any glimpse that's this near the top or the bottom could be the real one.
  doubt = min(10.0 * ripple, 2.0 * glimpse_error * top)
  from = glimpses[find_edge(speeds, fall.top, -1, doubt)].from
  to = glimpses[find_edge(speeds, fall.bottom, 1, doubt)].to
  if to - from < shortest_slowdown { return none }

  foot = follow_climb(glimpses, speeds, fall.top, -1)
  summit = follow_climb(glimpses, speeds, fall.bottom, 1)
  Slowdown {
    from,
    to,
    climb_from: glimpses[foot].from,
    climb_to: glimpses[summit].to,
    loss: top - bottom,
    gain_before: top - (speeds[min(earliest, foot)..fall.top].min() else top),
    gain_after: (speeds[fall.bottom..max(latest, summit + 1)].max() else bottom) - bottom,
  }
}

// Walks back down a climb or on up it, until the speed stalls or turns, and returns the position
// of its far end.
fn follow_climb(glimpses: [Glimpse], speeds: [F64], start: Size, direction: Int) -> Size {
  var far_end: Int = start, milestone: Int = start, index: Int = start + direction
  while 0 <= index < speeds.size {
    gain = F64(direction) * (speeds[index] - speeds[far_end])
    has_stalled = (glimpses[index].from - glimpses[milestone].from).abs() > patience
    if has_stalled or gain <= -least_loss { break }
    if gain > 0.0 { far_end = index }
    if (speeds[far_end] - speeds[milestone]).abs() >= least_progress { milestone = far_end }
    index += direction
  }

  Size(far_end)
}

// Walks away from a fall's top or bottom until the speed has surely changed, and returns the
// position just past the last speed that was within `doubt` of it.
fn find_edge(speeds: [F64], start: Size, direction: Int, doubt: F64) -> Size {
  var edge: Int = start, index: Int = start
  while 0 <= index + direction < speeds.size {
    change = (speeds[index] - speeds[start]).abs()
    if change >= rebound(speeds[start]) { break }
    index += direction
    if change <= doubt { edge = index }
  }

  Size(edge)
}

// How far a glimpse is from the line between its neighbors, on average. They're so close together
// that this comes from the timing, and hardly at all from the engine.
fn ripple_of(glimpses: [Glimpse]) -> F64 {
  var total = 0.0
  for index in 1..glimpses.size - 1 {
    (before, here, after) = (glimpses[index - 1], glimpses[index], glimpses[index + 1])
    if are_sparse(before, here, after) { continue }
    share = F64(here.middle() - before.middle()) / F64(after.middle() - before.middle())
    total += (here.rpm - before.rpm - share * (after.rpm - before.rpm)).abs()
  }

  total / F64(glimpses.size)
}

fn are_sparse(before: Glimpse, here: Glimpse, after: Glimpse) -> Bool {
  here.rpm < low_rpm and max(here.from - before.from, after.from - here.from) > farthest_neighbor
}

fn Glimpse.middle(self) -> Int { (@from + @to) / 2 }
