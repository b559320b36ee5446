// Judges whether each sweep is comparable with the others, and applies the engineer's own choices.
import ./logs { Measurement }
import ./slowdowns { Slowdown }
import ./speed { Trace }
import ./sweeps { Sample, Sweep, may_interrupt }
import ./units { Offset, micros_per_second }

// How far a run's rate may be from the typical one, in percent.
pub type Tolerance = Int where 5 <= it <= 100

// A run hesitates if it goes this long without reaching a new top speed.
const hesitation = micros_per_second * 4 / 10

// A run is uneven if it strays from a straight climb by more than this share of its rise.
const most_bend = 0.15

pub type Verdict = comparable | silent | hesitates | uneven | too_fast | too_slow

// A choice is about a stretch of the drive, which has `time` in its middle. So it stays with its
// run when a new setting moves that run's ends, splits it or changes its number. A choice that was
// saved without a duration is about that moment alone.
pub data Choice { time: Int, is_accepted: Bool, duration: Int = 0 }

pub data Run {
  key number: Int,
  sweep: Sweep,
  samples: List<Sample>,
  // The rate that it was compared with, in rpm a second.
  typical_rate: Int,
  verdict: Verdict,
  is_accepted: Bool,
}

// A run counts if the engineer says so, or else if it's comparable. One with no sound never does.
pub fn assess(
  trace: Trace,
  slowdowns: [Slowdown],
  sweeps: [Sweep],
  noise: [Measurement],
  offset: Offset,
  tolerance: Tolerance,
  choices: [Choice],
) -> List<Run> {
  claim result.size == sweeps.size
  claim every index, run in result {
    run.number == index + 1
      and run.sweep == sweeps[index]
      and identical(run.samples, sweeps[index].pick_samples(trace, slowdowns, noise, offset))
  }

  claim every run in result {
    is_wanted = choice_for(choices, run.sweep) else (run.verdict is :comparable)
    run.is_accepted == (is_wanted and not run.samples.is_empty())
  }

  // Whatever the trace shows and whatever she has chosen, no run has a sample from a clear
  // slowdown.
  claim every run in result {
    every sample in run.samples {
      every slowdown in slowdowns { sample.time < slowdown.from or sample.time > slowdown.to }
    }
  }

  // A run that has sound and is interrupted by a clear slowdown hesitates.
  claim every run in result {
    if noise.any(row => run.sweep.start().time <= row.time + offset < run.sweep.end().time)
        and slowdowns.any(slowdown => run.sweep.is_interrupted_by(slowdown, sweeps)) {
      run.verdict is :hesitates
    }
  }

  // Comparable runs all climb at nearly one rate.
  claim every run in result {
    run.typical_rate == result[0].typical_rate
      and if run.verdict is :comparable {
        (rate(run.sweep) - run.typical_rate).abs() * 100 <= run.typical_rate * tolerance
      }
  }

  // A sound run that climbs at nearly that rate is comparable.
  claim every run in result {
    if is_sound(run, slowdowns)
        and (rate(run.sweep) - run.typical_rate).abs() * 100 <= run.typical_rate * tolerance {
      run.verdict is :comparable
    }
  }

  // However far apart their rates are, sound runs are never all turned down.
  claim if result.size > 0 and every run in result { is_sound(run, slowdowns) } {
    any run in result { run.verdict is :comparable }
  }

  picked = sweeps.map(sweep => sweep.pick_samples(trace, slowdowns, noise, offset))
  flaws = List.filled_by(sweeps.size, index => {
    sweep = sweeps[index]
    has_logged_lift_off = slowdowns.any(slowdown => sweep.is_interrupted_by(slowdown, sweeps))
      and noise.any(row => sweep.covers(row.time + offset))
    find_flaw(sweep, picked[index], has_logged_lift_off)
  })

  typical_rate = median_rate(sweeps, flaws)
  var runs = List<Run>()
  for index, sweep in sweeps {
    samples = picked[index]
    verdict = flaws[index] else compare_rate(rate(sweep), typical_rate, tolerance)
    is_wanted = choice_for(choices, sweep) else (verdict is :comparable)
    is_accepted = is_wanted and not samples.is_empty()
    runs.push(Run { number: index + 1, sweep, samples, typical_rate, verdict, is_accepted })
  }

  runs
}

// The same runs, with just the samples that one microphone's column gives.
pub fn heard_by(
  runs: [Run],
  trace: Trace,
  slowdowns: [Slowdown],
  column: [Measurement],
  offset: Offset,
) -> List<Run> {
  claim result.size == runs.size and every index, run in runs {
    samples = run.sweep.pick_samples(trace, slowdowns, column, offset)
    identical(result[index], Run { ..run, samples })
  }

  runs.map(run => Run { ..run, samples: run.sweep.pick_samples(trace, slowdowns, column, offset) })
}

// How fast a sweep climbs, in rpm a second. Its two end readings take in some of the idle and the
// slowdown, so they're left out if there are enough others.
pub fn rate(sweep: Sweep) -> Int {
  claim if always_rises(sweep) { result >= 0 }

  trimmed = if sweep.readings.size >= 8 { 1 } else { 0 }
  (from, to) = (sweep.readings[trimmed], sweep.readings[sweep.readings.size - 1 - trimmed])
  (F64(to.rpm - from.rpm) / units.seconds(to.time - from.time)).round().to_int_clamped()
}

// The median rate of the runs that are sound in themselves. It's always a real run's rate, so at
// least one of them is comparable. It's 0 if there's none.
fn median_rate(sweeps: [Sweep], flaws: [Verdict?]) -> Int {
  require flaws.size == sweeps.size
  claim if flaws.any(flaw => flaw is none) {
    any index, sweep in sweeps { flaws[index] is none and rate(sweep) == result }
  }

  var rates = List<Int>()
  for index, sweep in sweeps {
    if flaws[index] is none { rates.push(rate(sweep)) }
  }

  if rates.is_empty() { 0 } else { rates.sorted()[(rates.size - 1) / 2] }
}

fn compare_rate(rate: Int, typical: Int, tolerance: Tolerance) -> Verdict {
  if rate * 100 > typical * (100 + tolerance) { return :too_fast }
  if rate * 100 < typical * (100 - tolerance) { return :too_slow }
  :comparable
}

// What's wrong with a run, whatever the others are like.
fn find_flaw(sweep: Sweep, samples: [Sample], has_logged_lift_off: Bool) -> Verdict? {
  claim result is not some(:comparable)
  claim if not has_logged_lift_off
      and not samples.is_empty()
      and always_rises(sweep)
      and is_straight(sweep) {
    result is none
  }

  // This comes first, since smoothing can leave a short run no samples beside its lift-off.
  if has_logged_lift_off { return :hesitates }
  if samples.is_empty() { return :silent }
  if longest_stall(sweep) >= hesitation { return :hesitates }
  if bend(sweep) > most_bend { return :uneven }
  none
}

fn longest_stall(sweep: Sweep) -> Int {
  claim if always_rises(sweep) { result == 0 }

  var top = sweep.start(), longest = 0
  for reading in sweep.readings {
    if reading.rpm > top.rpm {
      top = reading
    } else {
      longest = max(longest, reading.time - top.time)
    }
  }

  longest
}

// The farthest that a sweep strays from a straight climb, as a share of its rise.
pub fn bend(sweep: Sweep) -> F64 {
  claim if is_straight(sweep) { result <= 0.15 }

  start = sweep.start()
  var farthest = 0.0
  for reading in sweep.readings {
    share_of_time = F64(reading.time - start.time) / F64(sweep.duration())
    share_of_rise = F64(reading.rpm - start.rpm) / F64(sweep.rise())
    farthest = max(farthest, (share_of_rise - share_of_time).abs())
  }

  farthest
}

fn Choice.start(self) -> Int { @time - @duration / 2 }

fn Choice.covers(self, time: Int) -> Bool {
  time == @time or @start() <= time < @start() + @duration
}

// A sweep goes by the latest choice at its own middle, and at the middle of each stretch that it
// takes in. Its ends don't count, since they can overlap a neighbor's. If those choices differ,
// it's left out.
pub fn choice_for(choices: [Choice], sweep: Sweep) -> Bool? {
  // No choice is made for her. Any answer is one that she gave, about that part of the drive.
  claim if result is some(answer) {
    any choice in choices {
      choice.is_accepted == answer
        and (choice.covers(sweep.middle())
          or any other in choices { sweep.covers(other.time) and choice.covers(other.time) })
    }
  }

  [false, true].first_where(
    answer => choice_at(choices, sweep.middle()) == answer
      or choices.any(it => sweep.covers(it.time) and choice_at(choices, it.time) == answer)
  )
}

fn choice_at(choices: [Choice], time: Int) -> Bool? {
  choices.last_where(choice => choice.covers(time))?.is_accepted
}

// Records a choice about one sweep, in place of any earlier one.
pub fn choose(edit choices: List<Choice>, sweep: Sweep, is_accepted: Bool) {
  claim if sweep.duration() > 0 { choice_for(choices, sweep) == is_accepted }

  // However a new setting cuts the drive, a run that she unticked is left out. That goes for each
  // piece of it, and for a longer run that takes it in.
  claim every other: Sweep {
    is_same_run = sweep.covers(other.middle()) or other.covers(sweep.middle())
    if not is_accepted and is_same_run and sweep.duration() > 0 and other.duration() > 0 {
      choice_for(choices, other) == false
    }
  }

  // No other run is ticked or unticked with it.
  claim every other: Sweep {
    is_apart = other.end().time <= sweep.start().time or sweep.end().time <= other.start().time
    if is_apart and sweep.duration() > 0 and other.duration() > 0 {
      choice_for(choices, other) == choice_for(old choices, other)
    }
  }

  made = Choice { time: sweep.middle(), is_accepted, duration: sweep.duration() }
  choices.retain(choice => choice.time != made.time or choice.duration != made.duration)
  choices.push(made)
  prove every time: Int {
    made.covers(time) or choice_at(choices, time) == choice_at(old choices, time)
  }
}

// It has sound, climbs at every reading and in a straight line, and has no lift-off in or by it.
spec fn is_sound(run: Run, slowdowns: [Slowdown]) -> Bool {
  not run.samples.is_empty()
    and always_rises(run.sweep)
    and is_straight(run.sweep)
    and every slowdown in slowdowns { not may_interrupt(run.sweep, slowdown) }
}

spec fn always_rises(sweep: Sweep) -> Bool {
  every later, after in sweep.readings {
    every before in sweep.readings[..later] { before.time < after.time and before.rpm < after.rpm }
  }
}

// At each reading, the share of the rise that's done is within 15% of the share of the time.
spec fn is_straight(sweep: Sweep) -> Bool {
  (start, end) = (sweep.start(), sweep.end())
  every reading in sweep.readings {
    risen = F64(reading.rpm - start.rpm) / F64(end.rpm - start.rpm)
    elapsed = F64(reading.time - start.time) / F64(end.time - start.time)
    (risen - elapsed).abs() <= 0.15
  }
}
