// Finds where the mended pulses change speed as no engine can. Mending follows the usual gap, so
// it can't tell a fault that lasts from another speed.
import ./pulses { Mended, Pulse, find_tick }
import ./turns { Cycle }
import ./units { Time, micros_per_second }

// The speed has to be settled for this many pulses on each side of a jump.
const settled_pulses = 10

// A sensor may waver for this long between the two speeds.
const longest_waver = micros_per_second / 2

// A longer dropout could hide a gear change.
const longest_dropout = micros_per_second / 10

// The time of the last pulse before each jump.
pub fn find_jumps(logged: [Time], mended: Mended, cycle: Cycle) -> List<Time> {
  // Pulses that needed no mending have no jump while each gap is much like the last. Nor have
  // uneven teeth, while each gap is much as it was when that tooth last came round.
  claim if mended.repairs.is_empty()
      and (is_gradual(logged, 1) or is_gradual(logged, cycle.pulses)) {
    result.is_empty()
  }

  (pulses, tick) = (mended.pulses, find_tick(logged))
  var jumps = List<Time>()
  for at in settled_pulses..pulses.size - settled_pulses {
    next = leap_from(pulses, at, tick) else continue
    (from, to) = (pulses[at - settled_pulses].time, pulses[next + settled_pulses].time)

    // With few or uneven teeth, a quick gear change can be a leap too, but it's logged gradually.
    is_logged = is_abrupt(logged, from, to, 1) and is_abrupt(logged, from, to, cycle.pulses)
    is_mended_in =
      differ_by(50, count_logged(mended, at - settled_pulses), count_logged(mended, next))
    if is_logged or is_mended_in { jumps.push(pulses[at].time) }
  }

  jumps
}

// If one settled speed ends at this pulse, and the next is about half or double it, or further off,
// this is where that one begins.
fn leap_from(pulses: [Pulse], at: Int, tick: Int) -> Int? {
  require settled_pulses <= at < pulses.size - settled_pulses

  // Ten even gaps, and then ten of half or twice their length, are always a leap.
  claim if halves_or_doubles(pulses, at, tick) { result == at }

  if keeps_pace(pulses, at - 2, tick) or not is_settled(pulses, at - settled_pulses, tick) {
    return none
  }

  next = try settles_again(pulses, at, tick)
  (before, after) = (pace(pulses, at - 2), pace(pulses, next))
  if differ_by(70, before, after) { return next }

  // Mending can blur the last gap of the slower speed, and all but the far end of the faster.
  (first, last) = if before < after {
    (at - settled_pulses, next + 3)
  } else {
    (at - 3, next + settled_pulses)
  }

  is_blurred = differ_by(70, pace(pulses, first), pace(pulses, last - 2))
    and pulses[last].time - pulses[first].time <= longest_waver
  if is_blurred { next } else { none }
}

// Whether a logged gap between these times is unlike the one that's `lag` pulses earlier.
fn is_abrupt(logged: [Time], from: Time, to: Time, lag: Int) -> Bool {
  first = max(logged.partition_point(time => time < from), lag + 1)
  any at in first..logged.partition_point(time => time <= to) {
    differ_by(50, logged[at] - logged[at - 1], logged[at - lag] - logged[at - lag - 1])
  }
}

// How many pulses were logged for a settled speed. If that changes, it's mending that made the
// leap.
fn count_logged(mended: Mended, from: Int) -> Int {
  first = mended.repairs.partition_point(it => it.to <= mended.pulses[from].time)
  last = mended.repairs.partition_point(it => it.to <= mended.pulses[from + settled_pulses].time)
  settled_pulses + mended.repairs[first..last].sum(repair => repair.removed() - repair.restored())
}

// The first pulse of the next settled speed, if that comes soon enough to be compared.
fn settles_again(pulses: [Pulse], at: Int, tick: Int) -> Int? {
  require 0 < at < pulses.size - settled_pulses
  spec is_clean = gap(pulses, at - 1) > 0
    and not is_settled(pulses, at - 1, tick)
    and is_settled(pulses, at, tick)
  claim if is_clean { result == at }

  for next in at - 1..pulses.size - settled_pulses {
    invariant if is_clean { next <= at }

    if pulses[next].time - pulses[at].time > longest_waver { break }
    if next > at and pulses[next].follows_dropout and gap(pulses, next - 1) > longest_dropout {
      break
    }

    if is_settled(pulses, next, tick) { return next }
  }

  none
}

fn is_settled(pulses: [Pulse], from: Int, tick: Int) -> Bool {
  every at in from..from + settled_pulses - 2 { keeps_pace(pulses, at, tick) }
}

// The next pace is within 15% of this one, or only differs by rounding.
fn keeps_pace(pulses: [Pulse], at: Int, tick: Int) -> Bool {
  (one, next) = (pace(pulses, at), pace(pulses, at + 1))
  (one - next).abs() <= tick or not differ_by(15, one, next)
}

// The two gaps after a pulse. They're taken together, since teeth and doubles may alternate.
fn pace(pulses: [Pulse], at: Int) -> Int { pulses[at + 2].time - pulses[at].time }

fn gap(pulses: [Pulse], at: Int) -> Int { pulses[at + 1].time - pulses[at].time }

// The longer is at least this much longer than the other.
fn differ_by(percent: Int, one: Int, other: Int) -> Bool {
  max(one, other) * 100 >= min(one, other) * (100 + percent)
}

// Of two gaps that are `lag` pulses apart, neither is ever half as long again as the other.
spec fn is_gradual(logged: [Time], lag: Int) -> Bool {
  require lag > 0

  every at in lag + 1..logged.size {
    (now, then) = (logged[at] - logged[at - 1], logged[at - lag] - logged[at - lag - 1])
    2 * now < 3 * then and 2 * then < 3 * now
  }
}

// The gaps on each side are within 3% of a length that's over two ticks, or of twice that length.
spec fn halves_or_doubles(pulses: [Pulse], at: Int, tick: Int) -> Bool {
  require 10 <= at < pulses.size - 10

  any short: Int {
    short > 2 * tick > 0
      and ((are_near(pulses, at - 10, short) and are_near(pulses, at, 2 * short))
        or (are_near(pulses, at - 10, 2 * short) and are_near(pulses, at, short)))
  }
}

spec fn are_near(pulses: [Pulse], from: Int, length: Int) -> Bool {
  require 0 <= from < pulses.size - 10

  every at in from..from + 10 {
    97 * length <= 100 * (pulses[at + 1].time - pulses[at].time) <= 103 * length
  }
}
