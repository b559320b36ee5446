// Draws drives of many shapes, and compares their runs with what the engine really did.
import random
import ./helpers/drives { Drive, idle, logged, loud_when_slowing, runs_at, smoothings }
import ./pipeline/pulses { Mended }
import ./pipeline/runs { Verdict }
import ./pipeline/turns { PulsesPerTurn, cycle_of }
import ./pipeline/units { Offset, Time }

// How a tachometer writes its log. `tick` is in microseconds.
data Tachometer { per_turn: PulsesPerTurn, tick: Int, has_uneven_teeth: Bool, fault_chance: F64 }

fn pick<T: Copy>(edit rng: random.Rng, choices: [T]) -> T { choices[rng.below(choices.size)] }

const whole_counts: List<PulsesPerTurn> = [1, 2, 3, 6]
const any_counts: List<PulsesPerTurn> = [0.5, 1, 1.5, 2, 2.5, 3, 6]

fn draw_tachometer(edit rng: random.Rng, counts: [PulsesPerTurn] = any_counts) -> Tachometer {
  Tachometer {
    per_turn: pick(edit rng, counts),
    tick: pick(edit rng, [1, 100]),
    has_uneven_teeth: rng.chance(0.5),
    fault_chance: pick(edit rng, [0.0, 0.005]),
  }
}

// Its faults are all of the kinds that can be mended, and come one at a time.
fn Tachometer.record(self, drive: Drive, edit rng: random.Rng) -> Mended {
  exact = drive.pulse_seconds(@per_turn)
  var times = List<Time>(), last_fault = 0
  for index in 0..exact.size - 1 {
    gap = exact[index + 1] - exact[index]
    time = exact[index]
      + (if @has_uneven_teeth and index % cycle_of(@per_turn).pulses == 1 {
        gap / 20.0
      } else {
        0.0
      })

    is_faulty = index > last_fault + 20 and rng.chance(@fault_chance)
    if is_faulty { last_fault = index }
    if is_faulty and rng.chance(0.5) { continue }
    times.push(logged(time, @tick))
    if is_faulty {
      times.push(logged(time + gap * (0.1 + 0.8 * rng.float()), @tick))
    }
  }

  pulses.mend(times)
}

// A run that gains `before` rpm, has a lift-off, and ends `beyond` rpm above where that began.
fn draw_run(
  edit rng: random.Rng,
  before: F64,
  seconds: F64,
  loss: F64,
  beyond: F64,
  rates: [F64] = [300.0, 450.0, 800.0, 1500.0],
) -> Drive {
  rate = pick(edit rng, rates)
  early_share = pick(edit rng, [0.2, 0.5, 0.5, 0.8])
  top = idle + before
  Drive {
    legs: [
      (2.0 + rng.float(), idle),
      (before / rate, top),
      (seconds / 2.0, top - loss * early_share),
      (seconds / 2.0, top - loss),
      ((loss + beyond) / rate, top + beyond),
      (3.0, idle),
      (1.0, idle),
    ],
  }
}

test "no sample from a clear slowdown of any shape is in a run, at any smoothing" (seed: u32) {
  var rng = random.new(seed)
  (seconds, loss) =
    (pick(edit rng, [0.5, 0.5, 0.9, 2.0, 8.0]), pick(edit rng, [100.0, 100.0, 170.0, 500.0]))
  before = 600.0 + pick(edit rng, [3000.0, 12_000.0]) * rng.float()
  drive = draw_run(edit rng, before, seconds, loss, 2000.0 * rng.float() + 100.0)
  tachometer = draw_tachometer(edit rng)
  (mended, noise) = (tachometer.record(drive, edit rng), drive.noise(0.0, loud_when_slowing))
  for window in smoothings {
    runs = runs_at(window, mended, noise, per_turn: tachometer.per_turn)
    expect runs.all(run => run.samples.all(sample => sample.level == 70.0))
  }
}

fn check_lift_off(seed: u32, counts: [PulsesPerTurn]) {
  var rng = random.new(seed)
  (seconds, loss) = (pick(edit rng, [0.5, 0.5, 0.9]), pick(edit rng, [100.0, 100.0, 170.0]))
  before = pick(edit rng, [200.0, 400.0, 2000.0, 3800.0, 3950.0])
  drive = draw_run(edit rng, before, seconds, loss, 4000.0 - before)
  tachometer = draw_tachometer(edit rng, counts)
  (mended, noise) = (tachometer.record(drive, edit rng), drive.noise(0.0, loud_when_slowing))

  // With a pulse every other turn, missing one can make a blind spot of the lift-off, or hide a
  // last climb of only 50 rpm past it.
  begins = drive.legs[0].0 + drive.legs[1].0
  may_be_hidden = tachometer.per_turn == 0.5
    and mended.repairs.any(
      it => it.fault is :missed(_)
        and (it.to - it.from >= 100_000 or before == 3950.0)
        and begins - 0.5 <= units.seconds(it.to) <= begins + seconds + 0.5
    )
  for window in smoothings {
    runs = runs_at(window, mended, noise, per_turn: tachometer.per_turn)
    expect may_be_hidden or runs.all(run => run.verdict is :hesitates and not run.is_accepted)
    expect runs.all(run => run.samples.all(sample => sample.level == 70.0))

    // A pulse that's restored between uneven teeth is a little out of place. At the least
    // smoothing that makes a wobble, which splits the run if it comes just after the dip.
    may_split = window == 50 and tachometer.has_uneven_teeth and not mended.repairs.is_empty()
    expect runs.size == 1 or (may_split and runs.size == 2)
  }
}

test "a run with a lift-off anywhere in it hesitates, at any smoothing" (seed: u32) {
  check_lift_off(seed, any_counts)
}

test "both halves hesitate when a restored pulse splits the run" {
  check_lift_off(25_607, whole_counts)
}

test "a missed pulse at the top of a slow engine's lift-off doesn't hide it" {
  check_lift_off(1_008_242_287, whole_counts)
}

test "a lift-off that a missed pulse hides, at 0.5 to a turn, still gives no sample" {
  check_lift_off(each(57_499, 58_845, 1_419_451_758), any_counts)
}

// A slowdown of 100 rpm from `top`, which loses `early_loss` in its first half. It lies between
// climbs at the two `rates`.
data LowDip {
  top: F64,
  rates: (F64, F64),
  early_loss: F64,
  idling: F64,
  per_turn: PulsesPerTurn,
  seconds: F64 = 0.5,
}

// The smoothings at which a sample from it is kept, if `missed` pulses in a row are lost, from
// `delay` seconds after it begins.
fn LowDip.leaks(self, missed: Size, delay: F64) -> List<Int> {
  foot = @top - 200.0
  drive = Drive {
    legs: [
      (2.0, foot), (@idling, foot), (200.0 / @rates.0, @top),
      (@seconds / 2.0, @top - @early_loss), (@seconds / 2.0, @top - 100.0),
      (3000.0 / @rates.1, @top + 2900.0), (2.0, @top + 2900.0),
    ],
  }

  var times = drive.pulse_seconds(@per_turn).filter(time => time > 2.0)
  first = times.partition_point(time => time < 2.0 + @idling + 200.0 / @rates.0 + delay)
  times.remove_range(first, first + missed)
  mended = pulses.mend(times.map(time => logged(time, 100)))
  noise = drive.noise(0.0, loud_when_slowing)
  smoothings
    .filter(
      window => runs_at(window, mended, noise, per_turn: @per_turn)
        .any(run => run.samples.any(sample => sample.level > 70.0))
    )
    .map(window => Int(window))
}

test "four missed pulses at the top of a lift-off don't let its samples in" {
  dip = LowDip { top: 2000.0, rates: (800.0, 800.0), early_loss: 80.0, idling: 3.0, per_turn: 1 }
  expect dip.leaks(4, 0.0) == []
}

test "nor do glimpses round off a lift-off at 620 rpm, where two turns take 0.2 s" {
  idling = 2.0 + F64(each(0..10)) / 100.0
  dip = LowDip { top: 620.0, rates: (1500.0, 3000.0), early_loss: 80.0, idling, per_turn: 1 }
  expect dip.leaks(0, 0.0) == []
}

test "a longer lift-off's samples stay out where it trails on past a blind spot" {
  idling = 2.0 + F64(each(0..10)) / 10.0
  dip = LowDip {
    top: 1250.0,
    rates: (3000.0, 300.0),
    early_loss: 80.0,
    idling,
    per_turn: 1,
    seconds: 0.8,
  }

  expect dip.leaks(4, 0.04) == []
}

test "and where its end is so shallow that rounding hides the bottom" {
  dip = LowDip {
    top: 1900.0,
    rates: (800.0, 100.0),
    early_loss: 95.0,
    idling: 2.38,
    per_turn: 0.5,
    seconds: 0.8,
  }

  expect dip.leaks(0, 0.0) == []
}

test "no sample is kept from a slow engine's lift-off, whichever pulses are missed" (seed: u32) {
  var rng = random.new(seed)
  rates = [100.0, 300.0, 800.0, 1500.0, 3000.0]
  dip = LowDip {
    top: 550.0 + pick(edit rng, [600.0, 3000.0]) * rng.float(),
    rates: (pick(edit rng, rates), pick(edit rng, rates)),
    early_loss: pick(edit rng, [20.0, 50.0, 80.0]),
    idling: 2.0 + rng.float(),
    per_turn: PulsesPerTurn(1 + rng.below(3)),
  }

  for missed in 0..=pulses.most_missed { expect dip.leaks(missed, 1.1 * rng.float() - 0.4) == [] }
}

test "nor with a half, from 900 rpm up" (seed: u32) {
  var rng = random.new(seed)
  rates = [100.0, 300.0, 800.0, 1500.0, 3000.0]
  dip = LowDip {
    top: 900.0 + pick(edit rng, [400.0, 3000.0]) * rng.float(),
    rates: (pick(edit rng, rates), pick(edit rng, rates)),
    early_loss: pick(edit rng, [20.0, 50.0, 80.0]),
    idling: 2.0 + rng.float(),
    per_turn: pick<PulsesPerTurn>(edit rng, [0.5, 0.5, 1.5, 2.5]),
  }

  for missed in 0..=pulses.most_missed { expect dip.leaks(missed, 1.1 * rng.float() - 0.4) == [] }
}

test "nor from a longer lift-off, however lopsided, with a hole at its steep end" (seed: u32) {
  var rng = random.new(seed)
  rates = [100.0, 300.0, 800.0, 1500.0, 3000.0]
  dip = LowDip {
    top: 1000.0 + pick(edit rng, [400.0, 3000.0]) * rng.float(),
    rates: (pick(edit rng, rates), pick(edit rng, rates)),
    early_loss: pick(edit rng, [5.0, 20.0, 80.0, 95.0]),
    idling: 2.0 + rng.float(),
    per_turn: pick<PulsesPerTurn>(edit rng, [0.5, 0.5, 1, 1.5, 2]),
    seconds: pick(edit rng, [0.8, 0.8, 1.2, 2.0]),
  }

  steep_from = if dip.early_loss > 50.0 { 0.0 } else { dip.seconds / 2.0 }
  for missed in 0..=pulses.most_missed {
    expect dip.leaks(missed, steep_from + dip.seconds / 2.0 * rng.float() - 0.1) == []
  }
}

// Smoothing can break a slow run into pieces, or leave none of them large enough to be a run.
test "no piece of a slow run with a lift-off is accepted, at any smoothing" (seed: u32) {
  set_time_limit(120s)
  var rng = random.new(seed)
  (seconds, loss) = (pick(edit rng, [0.5, 0.8, 1.2]), pick(edit rng, [100.0, 200.0, 280.0]))
  (before, beyond) =
    pick(edit rng, [(100.0, 1400.0), (350.0, 1200.0), (1400.0, 100.0), (1400.0, 1400.0)])
  drive = draw_run(edit rng, before, seconds, loss, beyond, rates: [30.0, 50.0, 80.0, 150.0, 250.0])
  tachometer = draw_tachometer(edit rng)
  (mended, noise) = (tachometer.record(drive, edit rng), drive.noise(0.0, loud_when_slowing))
  for window in smoothings {
    runs = runs_at(window, mended, noise, per_turn: tachometer.per_turn)
    expect runs.all(run => run.verdict is :hesitates and not run.is_accepted)
    expect runs.all(run => run.samples.all(sample => sample.level == 70.0))
    expect window < 500 or not runs.is_empty()
  }
}

// A slow climb that's timed to 0.1 ms is jagged at less than the usual smoothing.
test "runs with no lift-off are all found and accepted, from the usual smoothing up" (seed: u32) {
  var rng = random.new(seed)
  rate = pick(edit rng, [80.0, 150.0, 300.0, 450.0])
  var legs: List<(F64, F64)> = [(2.0 + rng.float(), idle)]
  for _ in 0..3 {
    rise = 4000.0 + 1000.0 * rng.float()
    legs.extend([(rise / rate / (0.95 + 0.1 * rng.float()), idle + rise), (3.0, idle), (2.0, idle)])
  }

  (drive, tachometer) = (Drive { legs }, draw_tachometer(edit rng))
  (mended, noise) = (tachometer.record(drive, edit rng), drive.noise(0.0, loud_when_slowing))
  for window in smoothings.filter(it => it >= 200) {
    runs = runs_at(window, mended, noise, per_turn: tachometer.per_turn)
    expect runs.map(run => (run.verdict, run.is_accepted))
      == List.filled(3, (Verdict.comparable, true))
  }
}

// The verdicts that these legs get at each smoothing, if they're followed by a return to idle.
fn verdicts_of(legs: [(F64, F64)], offset: Offset = 0, tick: Int = 1) -> List<List<Verdict>> {
  drive = Drive { legs: legs + [(3.0, idle), (1.0, idle)] }
  (mended, noise) = (pulses.mend(drive.pulses(tick)), drive.noise(0.0, loud_when_slowing))
  smoothings.map(window => runs_at(window, mended, noise, offset).map(run => run.verdict))
}

test "a slow run hesitates, even where smoothing makes it start after its dip" {
  legs: List<(F64, F64)> = [(3.0, idle), (4.375, 1350.0), (0.5, 1070.0), (26.625, 3200.0)]
  expect verdicts_of(legs).all(verdicts => verdicts == [:hesitates])
}

test "a brief dip hesitates, even where smoothing draws it out and makes two runs" {
  found = verdicts_of([(3.0, idle), (18.75, 2500.0), (0.5, 2220.0), (22.25, 4000.0)])
  expect found[19].size == 2
  expect found.all(verdicts => verdicts is [:hesitates] | [:hesitates, :hesitates])
}

test "a piece of a jagged climb hesitates, though it ends long before the dip" {
  legs: List<(F64, F64)> = [(3.0, idle), (18.75, 2500.0), (0.5, 2400.0), (20.0, 4000.0)]
  expect verdicts_of(legs, tick: 100).all(verdicts => verdicts == [:hesitates])
}

test "a lift-off doesn't taint the run across a gear change or a cruise from it" {
  // `apart` counts the smoothings that leave two runs. More than that joins them into one.
  (seconds, drop, apart) = each(
    (0.3, 400.0, 3),
    (0.3, 1200.0, 20),
    (1.0, 800.0, 20),
    (2.5, 0.0, 4),
    (3.5, 0.0, 17),
    (6.0, -60.0, 20),
  )
  sound_first: List<(F64, F64)> = [
    (2.0, idle), (6.0, 3400.0), (seconds, 3400.0 - drop),
    (4.0, 5000.0 - drop), (0.5, 4900.0 - drop), (4.0, 6500.0 - drop),
  ]
  sound_last: List<(F64, F64)> = [
    (2.0, idle), (4.0, 2600.0), (0.5, 2500.0), (4.0, 4100.0),
    (seconds, 4100.0 - drop), (6.0, 6500.0 - drop),
  ]

  for verdicts in verdicts_of(sound_first)[..apart] { expect verdicts == [:comparable, :hesitates] }
  for verdicts in verdicts_of(sound_last)[..apart] { expect verdicts == [:hesitates, :comparable] }
}

test "a deep or long dip still makes two runs" {
  (seconds, bottom) = each((1.5, 3000.0), (3.5, 3850.0))
  legs: List<(F64, F64)> = [(2.0, idle), (10.0, 4000.0), (seconds, bottom), (10.0, bottom + 3000.0)]
  expect verdicts_of(legs).all(verdicts => verdicts == [:comparable, :comparable])
}

// The glimpses round this dip off to under 300 rpm, but the least smoothing shows that it's deeper.
test "a dip that the trace shows to be over 300 rpm leaves two runs, each judged by itself" {
  legs: List<(F64, F64)> = [(2.0, idle), (3.0, 4000.0), (0.5, 3665.0), (3.0, 6700.0)]
  expect verdicts_of(legs)[0] == [:comparable, :comparable]
}

test "the most smoothing forgives a dip of 40 rpm in 0.5 s, but not one of 60 rpm" {
  (loss, verdict) = each((40.0, Verdict.comparable), (60.0, Verdict.hesitates))
  legs: List<(F64, F64)> = [(2.0, idle), (10.0, 3000.0), (0.5, 3000.0 - loss), (10.0, 5000.0)]
  expect verdicts_of(legs)[19] == [verdict]
}

test "a dip as the clutch bites, or a blip on the way down, isn't a hesitation" {
  legs: List<(F64, F64)> = each(
    [(2.0, idle), (0.6, 850.0), (10.0, 5000.0)],
    [(2.0, idle), (10.0, 5000.0), (1.0, 4750.0), (0.2, 4830.0)],
  )
  expect verdicts_of(legs).all(verdicts => verdicts == [:comparable])
}

test "a short run still hesitates when smoothing leaves it no samples, unless it has no sound" {
  legs: List<(F64, F64)> = [(2.0, idle), (1.5, 3000.0), (0.5, 2900.0), (1.5, 5000.0)]
  expect verdicts_of(legs).all(verdicts => verdicts == [:hesitates])
  expect verdicts_of(legs, offset: 60_000_000).all(verdicts => verdicts == [:silent])
}
