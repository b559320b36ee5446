// Stage 3 turns pulses into engine speed, and says when that was surely rising.
import ./blind_spots { BlindSpot, Trail, blind_spot_around, find_holes, find_trails }
import ./pulses { Mended, Pulse }
import ./turns { Cycle, PulsesPerTurn, cycle_of }
import ./units { Rpm, Time, micros_per_second }

pub type WindowMillis = Int where 50 <= it <= 1000

// A reading is a mean over its window, so it hears of a slowdown late. A moment only counts as
// rising if this many steps on each side of it rise too.
const margin = 2

// The mean speed over a window, which has `time` in its middle.
pub data Reading {
  time: Time,
  rpm: Rpm,
  // The speed between the previous reading and this one is unknown.
  follows_gap: Bool = false,
}

// Step `i` of a trace is the straight line from reading `i` to the next.
pub type Trace {
  pub readonly readings: List<Reading>,
  pub readonly blind_spots: List<BlindSpot> = [],
  pub readonly trails: List<Trail> = [],
}
  claim every later in 0..@readings.size {
    every earlier in 0..later { @readings[earlier].time < @readings[later].time }
  }

// Each window is a whole number of turns, so that unevenly spaced teeth cancel out.
pub fn measure(mended: Mended, per_turn: PulsesPerTurn, window: WindowMillis) -> Trace {
  // Each reading is the mean speed from one pulse to another.
  claim every reading in result.readings {
    is_measured(reading, mended.pulses, cycle_of(per_turn), window)
  }

  // No line is drawn across a dropout.
  claim every index in 1..result.readings.size {
    (before, after) = (result.readings[index - 1], result.readings[index])
    after.follows_gap or every pulse in mended.pulses {
      not (pulse.follows_dropout and before.time < pulse.time <= after.time)
    }
  }

  // Where missed pulses leave 0.1 s untimed, that and half a second on each side are a blind spot.
  // Nothing else is.
  spec holes = mended.repairs.filter(it => it.fault is :missed(_) and it.to - it.from >= 100_000)
  claim result.blind_spots.size == holes.size and every index, spot in result.blind_spots {
    spot.from == holes[index].from - 500_000 and spot.to == holes[index].to + 500_000
  }

  // Only such a hole has a trail, and that reaches no more than 3.3 s from it.
  claim result.trails.size == holes.size and every index, trail in result.trails {
    holes[index].from - 3_300_000 <= trail.from and trail.to <= holes[index].to + 3_300_000
  }

  // So any further from the holes, the readings alone say whether the speed is rising.
  claim every time: Int {
    if is_far_from_holes(mended, time) {
      is_rising_at(result, time) == readings_rise_at(result, time)
    }
  }

  (pulses, cycle) = (mended.pulses, cycle_of(per_turn))
  var readings = List<Reading>(), start = 0, follows_gap = false
  for index, pulse in pulses {
    invariant 0 <= start <= index and (start < index or index == 0)
    invariant every reading in readings { reading.time < pulses[start].time }

    invariant every reading in readings { is_measured(reading, pulses, cycle, window) }
    invariant follows_gap or readings.is_empty() or every at in 0..index {
      not pulses[at].follows_dropout or pulses[at].time <= readings[readings.size - 1].time
    }

    invariant every between in start + 1..index { not pulses[between].follows_dropout }
    invariant every between in start + 1..index {
      (between - start) % cycle.pulses != 0
        or pulses[between].time - pulses[start].time < window * 1000
    }

    if pulse.follows_dropout {
      (start, follows_gap) = (index, true)
      continue
    }

    count = index - start
    span = pulse.time - pulses[start].time
    if count % cycle.pulses != 0 or span < window * 1000 { continue }

    turns = count / cycle.pulses * cycle.turns
    rpm = Rpm.of((turns * 60 * micros_per_second + span / 2) / span)
    if rpm is some(known) {
      readings.push(Reading { time: pulses[start].time + span / 2, rpm: known, follows_gap })
    }

    (start, follows_gap) = (index, rpm is none)
  }

  long_holes = find_holes(mended)
  Trace {
    readings,
    blind_spots: long_holes.map(blind_spot_around),
    trails: find_trails(mended, cycle, long_holes),
  }
}

// The step that `time` is on, whether or not that's a gap.
pub fn Trace.step_at(self, time: Int) -> Size? {
  claim if result is some(step) { step + 1 < @readings.size and is_on_step(self, step, time) }
  claim every step in 0..@readings.size - 1 {
    if is_on_step(self, step, time) { result == step }
  }

  after = @readings.partition_point(reading => reading.time <= time)
  if 0 < after < @readings.size { after - 1 } else { none }
}

// The speed at `time`, unless it's unknown.
pub fn Trace.rpm_at(self, time: Int) -> Rpm? {
  claim (result is not none) == any step in 0..@readings.size - 1 {
    is_on_step(self, step, time) and not @readings[step + 1].follows_gap
  }

  claim every step in 0..@readings.size - 1 {
    if is_on_step(self, step, time) and result is some(rpm) {
      is_on_line(@readings[step], @readings[step + 1], time, rpm)
    }
  }

  step = try @step_at(time)
  (from, to) = (@readings[step], @readings[step + 1])
  if to.follows_gap { return none }
  interpolate(from, to, time)
}

// The speed at `time`, if the engine was speeding up then.
pub fn Trace.rising_rpm_at(self, time: Int) -> Rpm? {
  claim (result is not none) == is_rising_at(self, time)
  claim if result is not none { result == @rpm_at(time) }

  if @blind_spots.any(spot => spot.from <= time <= spot.to) { return none }
  if @trails.any(trail => trail.from <= time <= trail.to) { return none }
  step = try @step_at(time)
  if step < margin or step + margin + 1 >= @readings.size { return none }
  for near in step - margin..step + margin + 1 {
    (from, to) = (@readings[near], @readings[near + 1])
    if to.follows_gap or to.rpm <= from.rpm { return none }
  }

  @rpm_at(time)
}

fn interpolate(from: Reading, to: Reading, time: Int) -> Rpm {
  require from.time <= time < to.time
  claim min(from.rpm, to.rpm) <= result <= max(from.rpm, to.rpm)
  claim is_on_line(from, to, time, result)

  Rpm(from.rpm + i128(to.rpm - from.rpm) * (time - from.time) / (to.time - from.time))
}

spec fn is_measured(reading: Reading, pulses: [Pulse], cycle: Cycle, window: Int) -> Bool {
  any last in 0..pulses.size {
    any first in 0..last { is_mean_speed(reading, pulses, first, last, cycle, window) }
  }
}

// Between those two pulses are no dropout, and the fewest whole turns that take as long as the
// window. The reading is in their middle, and is their turns a minute to the nearest whole rpm.
spec fn is_mean_speed(
  reading: Reading,
  pulses: [Pulse],
  first: Int,
  last: Int,
  cycle: Cycle,
  window: Int,
) -> Bool {
  require 0 <= first < last < pulses.size

  (from, to) = (pulses[first].time, pulses[last].time)
  cycles = (last - first) / cycle.pulses
  last - first == cycles * cycle.pulses
    and every index in first + 1..last + 1 { not pulses[index].follows_dropout }
    and to - from >= window * 1000
    and pulses[max(last - cycle.pulses, first)].time - from < window * 1000
    and (2 * reading.time - from - to).abs() <= 1
    and 2 * (reading.rpm * (to - from) - cycles * cycle.turns * 60_000_000).abs() <= to - from
}

pub spec fn is_on_step(trace: Trace, step: Int, time: Int) -> Bool {
  require 0 <= step < trace.readings.size - 1

  trace.readings[step].time <= time < trace.readings[step + 1].time
}

// It's within 1 rpm of the straight line between two readings.
spec fn is_on_line(from: Reading, to: Reading, time: Int, rpm: Int) -> Bool {
  span = to.time - from.time
  (rpm * span - from.rpm * (to.time - time) - to.rpm * (time - from.time)).abs() < span
}

pub spec fn rises(trace: Trace, step: Int) -> Bool {
  0 <= step < trace.readings.size - 1
    and not trace.readings[step + 1].follows_gap
    and trace.readings[step].rpm < trace.readings[step + 1].rpm
}

// The speed rises over the step that `time` is on, and over two more on each side.
pub spec fn readings_rise_at(trace: Trace, time: Int) -> Bool {
  any step in 0..trace.readings.size - 1 {
    is_on_step(trace, step, time) and every near in step - 2..step + 3 { rises(trace, near) }
  }
}

// The readings rise, and it isn't in a blind spot or its trail.
pub spec fn is_rising_at(trace: Trace, time: Int) -> Bool {
  not trace.blind_spots.any(spot => spot.from <= time <= spot.to)
    and not trace.trails.any(trail => trail.from <= time <= trail.to)
    and readings_rise_at(trace, time)
}

// It's over 3.3 s from wherever missed pulses leave 0.1 s untimed.
pub spec fn is_far_from_holes(mended: Mended, time: Int) -> Bool {
  every repair in mended.repairs {
    if repair.fault is :missed(_) and repair.to - repair.from >= 100_000 {
      time < repair.from - 3_300_000 or time > repair.to + 3_300_000
    }
  }
}
