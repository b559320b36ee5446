// Cuts the rising sweeps out of the speed trace, and picks the sound samples that belong to each.
import ./logs { Measurement }
import ./pulses { Mended }
import ./slowdowns { Slowdown }
import ./speed { Reading, Trace, WindowMillis }
import ./turns { PulsesPerTurn }
import ./units { Level, Offset, Rpm, Time, micros_per_second }

pub type LeastRise = Int where 100 <= it <= 5000

// A climb is a stretch that rises at every step. These two limits tell one from a drifting cruise
// or a hunting idle.
const least_rpm_per_second = 20
const least_climb = 60

// Two climbs are one sweep if the driver only hesitated between them. A gear change dips further.
const longest_pause = 2 * micros_per_second
const deepest_dip = 300

// At the most smoothing, a sweep can stop this far short of a slowdown that's near its end.
const vaguest_end = micros_per_second

// The readings from the foot of a sweep to its top.
pub data Sweep { readings: List<Reading> } where readings.size >= 2

// A measurement that has been given its engine speed. Its time is on the tachometer's clock.
pub data Sample { time: Int, rpm: Rpm, level: Level }

// Positions in a trace's readings.
data Span { first: Size, last: Size } where first < last

pub fn Sweep.start(self) -> Reading { @readings[0] }

pub fn Sweep.end(self) -> Reading { @readings[@readings.size - 1] }

pub fn Sweep.rise(self) -> Int { @end().rpm - @start().rpm }

pub fn Sweep.duration(self) -> Int { @end().time - @start().time }

pub fn Sweep.middle(self) -> Int { @start().time + @duration() / 2 }

pub fn Sweep.covers(self, time: Int) -> Bool { @start().time <= time < @end().time }

pub fn Sweep.has_blind_spot(self, trace: Trace) -> Bool {
  claim result == any spot in trace.blind_spots {
    any time: Int { @covers(time) and spot.from <= time <= spot.to }
  }

  trace.blind_spots.any(spot => {
    earliest = max(spot.from, @start().time)
    earliest <= spot.to and earliest < @end().time
  })
}

pub fn cut(trace: Trace, least_rise: LeastRise) -> List<Sweep> {
  claim never panics
  claim every sweep in result {
    sweep.rise() >= 60
      and any reading in sweep.readings { sweep.end().rpm - reading.rpm >= least_rise }
  }

  claim every sweep in result {
    every reading in sweep.readings { trace.readings.has(reading) }
  }

  // A steady climb that gains the least rise is wholly inside a sweep, whatever came before it.
  claim every last in 0..trace.readings.size {
    every first in 0..last {
      (foot, top) = (trace.readings[first], trace.readings[last])
      if climbs_steadily(trace.readings, first, last) and top.rpm - foot.rpm >= least_rise {
        any sweep in result {
          sweep.start().time <= foot.time and top.time <= sweep.end().time
        }
      }
    }
  }

  // Sweeps never overlap, so no sample can be in two of them.
  claim are_apart(result)

  spans = join_climbs(trace.readings, find_climbs(trace.readings))
  var sweeps = List<Sweep>()
  for done, span in spans {
    invariant every sweep in sweeps {
      done > 0 and sweep.end().time <= trace.readings[spans[done - 1].last].time
    }

    invariant every earlier in spans[..done] {
      (foot, top) = (trace.readings[earlier.first], trace.readings[earlier.last])
      if any at in earlier.first..earlier.last + 1 {
        gain(trace.readings, at, earlier.last) >= least_rise
      } {
        any sweep in sweeps { sweep.start() == foot and sweep.end() == top }
      }
    }

    sweep = Sweep { readings: trace.readings[span.first..span.last + 1] }

    // A dip can go below the sweep's start, and the rise then counts from there.
    if sweep.readings.any(it => sweep.end().rpm - it.rpm >= least_rise) { sweeps.push(sweep) }
  }

  sweeps
}

fn find_climbs(readings: [Reading]) -> List<Span> {
  proved require every step in 1..readings.size { readings[step - 1].time < readings[step].time }
  claim are_in_order(result, readings.size)
  claim every climb in result { gain(readings, climb.first, climb.last) >= 60 }
  claim every to in 0..readings.size {
    every from in 0..to {
      if climbs_steadily(readings, from, to) and gain(readings, from, to) >= 60 {
        any climb in result { takes_in(readings, climb, from, to) }
      }
    }
  }

  var climbs = List<Span>(), first = 0
  for last in 0..readings.size {
    invariant first == 0
      or first == readings.size
      or not is_climbing(readings[first - 1], readings[first])
    invariant every to in first..min(last + 1, readings.size) {
      every from in first..to + 1 { readings[from].rpm <= readings[to].rpm }
    }

    invariant every to in 0..first {
      every from in 0..to {
        if climbs_steadily(readings, from, to) and gain(readings, from, to) >= 60 {
          any climb in climbs { takes_in(readings, climb, from, to) }
        }
      }
    }

    if last + 1 < readings.size and is_climbing(readings[last], readings[last + 1]) { continue }
    if readings[last].rpm - readings[first].rpm >= least_climb { climbs.push(Span { first, last }) }
    first = last + 1
  }

  climbs
}

fn is_climbing(from: Reading, to: Reading) -> Bool {
  not to.follows_gap
    and (to.rpm - from.rpm) * micros_per_second >= least_rpm_per_second * (to.time - from.time)
}

fn join_climbs(readings: [Reading], climbs: [Span]) -> List<Span> {
  require are_in_order(climbs, readings.size)
  proved require every climb in climbs { gain(readings, climb.first, climb.last) >= 60 }
  claim are_in_order(result, readings.size)
  claim every span in result { gain(readings, span.first, span.last) >= 60 }
  claim every climb in climbs {
    any span in result { takes_in(readings, span, climb.first, climb.last) }
  }

  var joined = List<Span>()
  for done, climb in climbs {
    invariant every span in joined { gain(readings, span.first, span.last) >= 60 }
    invariant every earlier in climbs[..done] {
      any span in joined { takes_in(readings, span, earlier.first, earlier.last) }
    }

    if joined.last() is some(so_far) and carries_on(readings, so_far, climb) {
      joined[joined.size - 1] = Span { first: so_far.first, last: climb.last }
    } else {
      joined.push(climb)
    }
  }

  joined
}

fn carries_on(readings: [Reading], so_far: Span, climb: Span) -> Bool {
  (top, foot) = (readings[so_far.last], readings[climb.first])
  foot.time - top.time <= longest_pause
    and top.rpm - foot.rpm <= deepest_dip
    and readings[climb.last].rpm > top.rpm
}

fn are_in_order(spans: [Span], reading_count: Size) -> Bool {
  every later, span in spans {
    span.last < reading_count and every earlier in 0..later { spans[earlier].last < span.first }
  }
}

// Whether the engine climbs, slows down as given, and climbs on, all in this sweep. Smoothing can
// cut off either climb, or break it into pieces, so a brief dip also counts if the sweep is beside
// it, or is a piece of one of its climbs.
pub fn Sweep.is_interrupted_by(self, slowdown: Slowdown, all: [Sweep]) -> Bool {
  claim if has_inside(self, slowdown) { result }

  // A brief dip counts wherever smoothing has put the sweep's ends, unless the trace shows it as a
  // drop of over 300 rpm from one sweep to another.
  spec is_deep = any before in all {
    any after in all {
      is_beside(before, slowdown)
        and is_beside(after, slowdown)
        and before.end().time <= after.start().time
        and before.end().rpm - after.start().rpm > 300
    }
  }

  claim if are_apart(all) and is_beside(self, slowdown) and is_brief_dip(slowdown) and not is_deep {
    result
  }

  // Nothing else does, such as the slowdown that ends a run.
  claim if result { may_interrupt(self, slowdown) }

  if not (slowdown.gain_before >= F64(least_climb)) { return false }
  if @start().time < slowdown.from and slowdown.to < @end().time { return true }

  (@is_near(slowdown) or slowdown.climb_from <= @middle() <= slowdown.climb_to)
    and slowdown.to - slowdown.from <= longest_pause
    and slowdown.loss <= F64(deepest_dip)
    and slowdown.gain_after > slowdown.loss
    and not splits(slowdown, all)
}

// Whether the trace shows it as a deep dip, with a sweep on each side. Smoothing can make a dip
// look longer than it was, but never deeper, so the trace has no say about its length.
fn splits(slowdown: Slowdown, sweeps: [Sweep]) -> Bool {
  [before, after] = sweeps.filter(sweep => sweep.is_near(slowdown)) else return false
  before.end().rpm - after.start().rpm > deepest_dip
}

fn Sweep.is_near(self, slowdown: Slowdown) -> Bool {
  @start().time - vaguest_end <= slowdown.to and slowdown.from <= @end().time + vaguest_end
}

pub fn Sweep.pick_samples(
  self,
  trace: Trace,
  slowdowns: [Slowdown],
  noise: [Measurement],
  offset: Offset,
) -> List<Sample> {
  claim never panics

  // Each measurement that was taken in this sweep while the speed was rising is kept, unless it's
  // in a clear slowdown. No other is kept.
  spec kept = noise.filter(
    row => @covers(row.time + offset)
      and speed.is_rising_at(trace, row.time + offset)
      and not slowdowns.any(slowdown => slowdown.covers(row.time + offset))
  )
  claim result.map(sample => sample.time) == kept.map(row => row.time + offset)
  claim identical(result.map(sample => sample.level), kept.map(row => row.level))
  claim every sample in result { trace.rpm_at(sample.time) == sample.rpm }

  // Whatever "rising" is taken to mean, the measured speed was known, and wasn't falling.
  claim every sample in result {
    every step in 0..trace.readings.size - 1 {
      (before, after) = (trace.readings[step], trace.readings[step + 1])
      if before.time <= sample.time <= after.time {
        before.rpm < after.rpm and not after.follows_gap
      }
    }
  }

  // Whatever the trace shows, none is from a clear slowdown.
  claim every sample in result {
    every slowdown in slowdowns { sample.time < slowdown.from or sample.time > slowdown.to }
  }

  near = slowdowns.filter(it => it.from < @end().time and it.to >= @start().time)
  var samples = List<Sample>()
  for row in noise {
    time = row.time + offset
    if not @covers(time) or near.any(slowdown => slowdown.covers(time)) { continue }
    if trace.rising_rpm_at(time) is some(rpm) {
      samples.push(Sample { time, rpm, level: row.level })
    }
  }

  samples
}

// A hole in the pulses costs no sample that's over 3.3 s from it.
pub proof fn keeps_samples_far_from_holes(
  mended: Mended,
  per_turn: PulsesPerTurn,
  window: WindowMillis,
  sweep: Sweep,
  slowdowns: [Slowdown],
  noise: [Measurement],
  offset: Offset,
) {
  spec trace = speed.measure(mended, per_turn, window)
  claim every row in noise {
    time = row.time + offset
    if sweep.covers(time)
        and speed.is_far_from_holes(mended, time)
        and speed.readings_rise_at(trace, time)
        and not slowdowns.any(slowdown => slowdown.covers(time)) {
      sweep.pick_samples(trace, slowdowns, noise, offset).any(sample => sample.time == time)
    }
  }
}

spec fn are_apart(sweeps: [Sweep]) -> Bool {
  every later in 0..sweeps.size {
    every earlier in 0..later { sweeps[earlier].end().time <= sweeps[later].start().time }
  }
}

// The engine climbed, and then slowed down between the sweep's ends.
pub spec fn has_inside(sweep: Sweep, slowdown: Slowdown) -> Bool {
  slowdown.gain_before >= 60.0
    and sweep.start().time < slowdown.from
    and slowdown.to < sweep.end().time
}

// The engine climbed, lost up to 300 rpm in up to 2 s, and climbed on to a higher speed.
spec fn is_brief_dip(slowdown: Slowdown) -> Bool {
  slowdown.gain_before >= 60.0
    and slowdown.to - slowdown.from <= 2_000_000
    and slowdown.loss <= 300.0
    and slowdown.gain_after > slowdown.loss
}

// The sweep comes within a second of the slowdown, or its middle is in a climb on either side.
spec fn is_beside(sweep: Sweep, slowdown: Slowdown) -> Bool {
  (start, end) = (sweep.start().time, sweep.end().time)
  (start <= slowdown.to + 1_000_000 and slowdown.from - 1_000_000 <= end)
    or slowdown.climb_from <= start + (end - start) / 2 <= slowdown.climb_to
}

pub spec fn may_interrupt(sweep: Sweep, slowdown: Slowdown) -> Bool {
  has_inside(sweep, slowdown) or (is_brief_dip(slowdown) and is_beside(sweep, slowdown))
}

// From each reading to the next, the speed is known and gains at least 20 rpm a second.
spec fn climbs_steadily(readings: [Reading], first: Int, last: Int) -> Bool {
  require 0 <= first <= last < readings.size

  every step in first..last {
    (from, to) = (readings[step], readings[step + 1])
    not to.follows_gap and (to.rpm - from.rpm) * 1_000_000 >= 20 * (to.time - from.time)
  }
}

spec fn gain(readings: [Reading], first: Int, last: Int) -> Int {
  require 0 <= first <= last < readings.size

  readings[last].rpm - readings[first].rpm
}

// The span has those readings in it, and ends at least as high as they do.
spec fn takes_in(readings: [Reading], span: Span, first: Int, last: Int) -> Bool {
  span.first <= first <= last <= span.last < readings.size
    and readings[span.last].rpm >= readings[last].rpm
}
