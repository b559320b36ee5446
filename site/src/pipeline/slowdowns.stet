// Finds the clear slowdowns, in which the speed falls for 0.5 s or more and loses 100 rpm or more.
// Smoothing can hide one from the trace, so this goes by the pulses, and takes no setting for it.
import ./glimpses {
  Glimpse, are_in_order, coarsest_tick, find_edge, rebound, ripple_of, rounding, sound_ripple,
  take_glimpses, without_spikes,
}
import ./pulses { Mended, find_tick }
import ./turns { PulsesPerTurn, cycle_of }
import ./units { Time, micros_per_second }

const shortest_slowdown = micros_per_second / 2

// A glimpse is a mean, which rounds off a slowdown's top and bottom. So only half of the 100 rpm
// has to show.
const least_loss = 50.0

// Under this many cycles a minute, one takes over 0.1 s, and a glimpse rounds off more.
const slow_pace = 600.0
const least_slow_loss = 42.0

// How far a slowdown's surroundings reach on each side.
const reach = 3 * micros_per_second

// The climb beside a slowdown goes on while it gains this many rpm in this long. That's the slowest
// climb and the longest pause that a sweep can have.
const least_progress = 40.0
const patience = 2 * micros_per_second

// Bad timing alone can make a fall, but hardly ever one of this many times the ripple.
const least_ripples = 24.0

pub data Slowdown {
  // The whole of the real slowdown lies between these two, usually with about 0.1 s to spare.
  from: Time,
  to: Time,
  // When the climb that led up to it began, and when the one that followed it ended.
  climb_from: Time,
  climb_to: Time,
  // In rpm: how far the speed fell, and how far it rose before and after. Each rise takes in the
  // nearest seconds, and the whole of that climb.
  loss: F64,
  gain_before: F64,
  gain_after: F64,
}

// The positions of the glimpses at which a fall begins and ends.
data Fall { top: Size, bottom: Size }

pub fn Slowdown.covers(self, time: Int) -> Bool { @from <= time <= @to }

pub fn find_slowdowns(mended: Mended, per_turn: PulsesPerTurn) -> List<Slowdown> {
  spec seen = take_glimpses(mended, cycle_of(per_turn))
  spec rpms = without_spikes(seen)

  // Each begins at least half a second before it ends, and loses at least 50 rpm, or 42 rpm if it
  // goes under 600 cycles a minute.
  claim every slowdown in result {
    slowdown.from + 500_000 <= slowdown.to and loses_enough(slowdown, seen)
  }

  // Wherever the glimpses fall for half a second and lose 50 rpm, a slowdown covers all of that,
  // unless the log is so jagged there that the fall could be ripple.
  claim every last in 0..seen.size {
    every first in 0..last {
      if falls_steadily(rpms, first, last) and seen[last].to - seen[first].from >= 500_000 {
        result.any(it => it.from <= seen[first].from and seen[last].to <= it.to)
          or find_falls(seen, rpms)
            .any(it => it.top <= first and last <= it.bottom and could_be_ripple(it, seen, rpms))
      }
    }
  }

  glimpses = take_glimpses(mended, cycle_of(per_turn))
  speeds = without_spikes(glimpses)
  falls = find_falls(glimpses, speeds)
  found = falls.filter_map(fall => as_slowdown(fall, glimpses, speeds))
  prove every fall in falls {
    (begins, ends) = (glimpses[fall.top].from, glimpses[fall.bottom].to)
    ends - begins < 500_000
      or could_be_ripple(fall, glimpses, speeds)
      or found.any(it => it.from <= begins and ends <= it.to)
  }

  prove every fall in falls {
    every last in fall.top..fall.bottom + 1 {
      glimpses[fall.top].from <= glimpses[last].from
        and glimpses[last].to <= glimpses[fall.bottom].to
    }
  }

  found
}

// A fall lasts until the speed rebounds, or the log ends.
fn find_falls(glimpses: [Glimpse], speeds: [F64]) -> List<Fall> {
  require speeds.size == glimpses.size
  claim every fall in result { is_fall(fall, glimpses, speeds) }
  claim every last in 0..speeds.size {
    every first in 0..last {
      if falls_steadily(speeds, first, last) {
        result.any(it => it.top <= first and last <= it.bottom)
      }
    }
  }

  var falls = List<Fall>(), top = 0, bottom = 0
  for index, rpm in speeds {
    invariant 0 <= top <= bottom <= index
    invariant top == 0 or top == speeds.size or not (speeds[top] < speeds[top - 1])
    invariant if are_plausible(speeds) {
      every at in top..min(index + 1, speeds.size) { speeds[at] <= speeds[top] }
    }

    invariant if are_plausible(speeds) {
      every at in top..index { speeds[bottom] <= speeds[at] }
    }

    invariant if are_plausible(speeds) {
      every at in bottom..min(index + 1, speeds.size) { speeds[at] - speeds[bottom] < 49.0 }
    }

    invariant every last in 0..top {
      every first in 0..last {
        if falls_steadily(speeds, first, last) {
          falls.any(it => it.top <= first and last <= it.bottom)
        }
      }
    }

    if rpm < speeds[bottom] { bottom = index }
    next = speeds.get(index + 1)
    if next is some(it) and it < rpm { continue }
    if next is some(it) and it <= speeds[top] and it - speeds[bottom] < rebound(it) { continue }

    // A steady fall loses more than any rebound, so it lies between the top and the bottom.
    prove every last in top..index + 1 {
      every first in 0..last {
        if falls_steadily(speeds, first, last) {
          top <= first and last <= bottom and speeds[top] - speeds[bottom] >= 50.0
        }
      }
    } by {
      prove top <= first
      prove speeds[bottom] <= speeds[last] and speeds[first] <= speeds[top]
      prove speeds[first] - speeds[bottom] >= 50.0
      prove speeds[top] - speeds[bottom] >= 50.0
      prove first < bottom
      prove if bottom < last {
        speeds[bottom + 1] < speeds[bottom] and speeds[bottom] <= speeds[bottom + 1]
      }
    }

    least = if glimpses[bottom].pace < slow_pace { least_slow_loss } else { least_loss }
    if speeds[top] - speeds[bottom] >= least { falls.push(Fall { top, bottom }) }
    (top, bottom) = (index + 1, index + 1)
  }

  falls
}

// It's none if the fall is too brief, or could be nothing but a jagged log.
fn as_slowdown(fall: Fall, glimpses: [Glimpse], speeds: [F64]) -> Slowdown? {
  proved require speeds.size == glimpses.size
    and are_in_order(glimpses)
    and is_fall(fall, glimpses, speeds)
  spec begins = glimpses[fall.top].from
  spec ends = glimpses[fall.bottom].to
  claim if result is some(it) {
    it.from <= begins
      and ends <= it.to
      and it.from + 500_000 <= it.to
      and loses_enough(it, glimpses)
  } else {
    ends - begins < 500_000 or could_be_ripple(fall, glimpses, speeds)
  }

  (top, bottom) = (speeds[fall.top], speeds[fall.bottom])
  (earliest, latest) = surroundings(fall, glimpses)
  ripple = ripple_of(glimpses[earliest..latest])

  if top - bottom < least_ripples * (ripple - sound_ripple(top)) { return none }

  // Any glimpse that's this near the top or the bottom could be the real one. Rounding can drift
  // too slowly to show as ripple.
  tick = find_tick(glimpses[fall.top..fall.bottom + 1].map(it => it.to))
  doubt = min(max(10.0 * ripple, rounding(top, tick)), rounding(top, coarsest_tick))
  from = glimpses[find_edge(speeds, fall.top, -1, doubt)].from
  to = glimpses[find_edge(speeds, fall.bottom, 1, doubt)].to
  if to - from < shortest_slowdown { return none }

  foot = follow_climb(glimpses, speeds, fall.top, -1)
  summit = follow_climb(glimpses, speeds, fall.bottom, 1)
  Slowdown {
    from,
    to,
    climb_from: glimpses[foot].from,
    climb_to: glimpses[summit].to,
    loss: top - bottom,
    gain_before: top - (speeds[min(earliest, foot)..fall.top].min() else top),
    gain_after: (speeds[fall.bottom..max(latest, summit + 1)].max() else bottom) - bottom,
  }
}

// The positions of the glimpses that are within reach of a fall.
fn surroundings(fall: Fall, glimpses: [Glimpse]) -> (Size, Size) {
  require fall.top <= fall.bottom < glimpses.size
  claim never panics

  earliest = glimpses.partition_point(it => it.from < glimpses[fall.top].from - reach)
  (earliest, glimpses.partition_point(it => it.to <= glimpses[fall.bottom].to + reach))
}

// Walks back down a climb or on up it, until the speed stalls or turns, and returns the position
// of its far end.
fn follow_climb(glimpses: [Glimpse], speeds: [F64], start: Size, direction: Int) -> Size {
  var far_end: Int = start, milestone: Int = start, index: Int = start + direction
  while 0 <= index < speeds.size {
    gain = F64(direction) * (speeds[index] - speeds[far_end])
    has_stalled = (glimpses[index].from - glimpses[milestone].from).abs() > patience
    if has_stalled or gain <= -least_loss { break }
    if gain > 0.0 { far_end = index }
    if (speeds[far_end] - speeds[milestone]).abs() >= least_progress { milestone = far_end }
    index += direction
  }

  Size(far_end)
}

spec fn is_fall(fall: Fall, glimpses: [Glimpse], speeds: [F64]) -> Bool {
  fall.top <= fall.bottom < speeds.size == glimpses.size
    and speeds[fall.top] - speeds[fall.bottom]
      >= (if glimpses[fall.bottom].pace < 600.0 { 42.0 } else { 50.0 })
}

spec fn loses_enough(slowdown: Slowdown, glimpses: [Glimpse]) -> Bool {
  slowdown.loss >= 50.0
    or (slowdown.loss >= 42.0 and any glimpse in glimpses {
      glimpse.pace < 600.0 and glimpse.to <= slowdown.to and slowdown.from <= glimpse.from
    })
}

// Any faster, and the timing alone could account for 50 rpm.
spec fn are_plausible(speeds: [F64]) -> Bool {
  every rpm in speeds { 0.0 <= rpm <= 16_000.0 }
}

// Each speed is lower than the one before, and they lose 50 rpm in all.
spec fn falls_steadily(speeds: [F64], first: Int, last: Int) -> Bool {
  require 0 <= first < last < speeds.size

  are_plausible(speeds)
    and speeds[first] - speeds[last] >= 50.0
    and every index in first..last { speeds[index + 1] < speeds[index] }
}

// The ripple round it is more than a sound log has, by over a 24th of what the fall loses.
spec fn could_be_ripple(fall: Fall, glimpses: [Glimpse], speeds: [F64]) -> Bool {
  opaque

  if not (fall.top <= fall.bottom < speeds.size == glimpses.size) { return false }
  (top, (earliest, latest)) = (speeds[fall.top], surroundings(fall, glimpses))
  earliest <= latest <= glimpses.size
    and top - speeds[fall.bottom]
      < 24.0 * (ripple_of(glimpses[earliest..latest]) - sound_ripple(top))
}
