// Stage 3 turns pulses into engine speed, and says when that was surely rising.
import ./pulses { Mended }
import ./units { Rpm, Time, micros_per_second }

pub type PulsesPerTurn = Int where 1 <= it <= 3600, "Enter a whole number from 1 to 3,600."
pub type WindowMillis = Int where 50 <= it <= 1000

// A reading is a mean over its window, so it hears of a slowdown late. A moment only counts as
// rising if this many steps on each side of it rise too.
const margin = 2

// The mean speed over a window, which has `time` in its middle.
pub data Reading {
  time: Time,
  rpm: Rpm,
  // The speed between the previous reading and this one is unknown.
  follows_gap: Bool = false,
}

// Step `i` of a trace is the straight line from reading `i` to the next.
pub type Trace { pub readonly readings: List<Reading> }
  claim every later in 0..@readings.size {
    every earlier in 0..later { @readings[earlier].time < @readings[later].time }
  }

// Each window is a whole number of turns, so that unevenly spaced teeth cancel out.
pub fn measure(mended: Mended, per_turn: PulsesPerTurn, window: WindowMillis) -> Trace {
  pulses = mended.pulses
  var readings = List<Reading>(), start = 0, follows_gap = false
  for index, pulse in pulses {
    if pulse.follows_dropout {
      (start, follows_gap) = (index, true)
      continue
    }

    count = index - start
    span = pulse.time - pulses[start].time
    if count % per_turn != 0 or span < window * 1000 { continue }

    rpm = Rpm.of((count / per_turn * 60 * micros_per_second + span / 2) / span)
    if rpm is some(known) {
      readings.push(Reading { time: pulses[start].time + span / 2, rpm: known, follows_gap })
    }

    (start, follows_gap) = (index, rpm is none)
  }

  Trace { readings }
}

// The step that `time` is on, whether or not that's a gap.
pub fn Trace.step_at(self, time: Int) -> Size? {
  claim if result is some(step) { step + 1 < @readings.size and is_on_step(self, step, time) }
  claim every step in 0..@readings.size - 1 {
    if is_on_step(self, step, time) { result == step }
  }

  after = @readings.partition_point(reading => reading.time <= time)
  if 0 < after < @readings.size { after - 1 } else { none }
}

// The speed at `time`, unless it's unknown.
pub fn Trace.rpm_at(self, time: Int) -> Rpm? {
  step = try @step_at(time)
  (from, to) = (@readings[step], @readings[step + 1])
  if to.follows_gap { return none }
  interpolate(from, to, time)
}

// The speed at `time`, if the engine was speeding up then.
pub fn Trace.rising_rpm_at(self, time: Int) -> Rpm? {
  claim (result is not none) == is_rising_at(self, time)
  claim if result is not none { result == @rpm_at(time) }

  step = try @step_at(time)
  if step < margin or step + margin + 1 >= @readings.size { return none }
  for near in step - margin..step + margin + 1 {
    (from, to) = (@readings[near], @readings[near + 1])
    if to.follows_gap or to.rpm <= from.rpm { return none }
  }

  @rpm_at(time)
}

fn interpolate(from: Reading, to: Reading, time: Int) -> Rpm {
  require from.time <= time < to.time
  claim min(from.rpm, to.rpm) <= result <= max(from.rpm, to.rpm)

  Rpm(from.rpm + i128(to.rpm - from.rpm) * (time - from.time) / (to.time - from.time))
}

pub spec fn is_on_step(trace: Trace, step: Int, time: Int) -> Bool {
  require 0 <= step < trace.readings.size - 1

  trace.readings[step].time <= time < trace.readings[step + 1].time
}

pub spec fn rises(trace: Trace, step: Int) -> Bool {
  0 <= step < trace.readings.size - 1
    and not trace.readings[step + 1].follows_gap
    and trace.readings[step].rpm < trace.readings[step + 1].rpm
}

// The speed rises over the step that `time` is on, and over two more on each side.
pub spec fn is_rising_at(trace: Trace, time: Int) -> Bool {
  any step in 0..trace.readings.size - 1 {
    is_on_step(trace, step, time) and every near in step - 2..step + 3 { rises(trace, near) }
  }
}
