// Draws drives of many shapes, and compares their runs with what the engine really did.
import random
import ./drives { Drive, idle, logged, loud_when_slowing, runs_at, smoothings }
import ./pipeline/pulses { Mended }
import ./pipeline/runs { Verdict }
import ./pipeline/speed { PulsesPerTurn }
import ./pipeline/units { Offset, Time }

// How a tachometer writes its log. `tick` is in microseconds.
data Tachometer { per_turn: PulsesPerTurn, tick: Int, has_uneven_teeth: Bool, fault_chance: F64 }

fn pick<T: Copy>(edit rng: random.Rng, choices: [T]) -> T { choices[rng.below(choices.size)] }

fn draw_tachometer(edit rng: random.Rng) -> Tachometer {
  Tachometer {
    per_turn: PulsesPerTurn(pick(edit rng, [1, 2, 3, 6])),
    tick: pick(edit rng, [1, 100]),
    has_uneven_teeth: rng.chance(0.5),
    fault_chance: pick(edit rng, [0.0, 0.005]),
  }
}

// Its faults are all of the kinds that can be mended, and come one at a time.
fn Tachometer.record(self, drive: Drive, edit rng: random.Rng) -> Mended {
  exact = drive.pulse_seconds(@per_turn)
  var times = List<Time>(), last_fault = 0
  for index in 0..exact.size - 1 {
    gap = exact[index + 1] - exact[index]
    time =
      exact[index] + (if @has_uneven_teeth and index % @per_turn == 1 { gap / 20.0 } else { 0.0 })
    is_faulty = index > last_fault + 20 and rng.chance(@fault_chance)
    if is_faulty { last_fault = index }
    if is_faulty and rng.chance(0.5) { continue }
    times.push(logged(time, @tick))
    if is_faulty {
      times.push(logged(time + gap * (0.1 + 0.8 * rng.float()), @tick))
    }
  }

  pulses.mend(times)
}

// A run that gains `before` rpm, has a lift-off, and ends `beyond` rpm above where that began.
fn draw_run(edit rng: random.Rng, before: F64, seconds: F64, loss: F64, beyond: F64) -> Drive {
  rate = pick(edit rng, [300.0, 450.0, 800.0, 1500.0])
  early_share = pick(edit rng, [0.2, 0.5, 0.5, 0.8])
  top = idle + before
  Drive {
    legs: [
      (2.0 + rng.float(), idle),
      (before / rate, top),
      (seconds / 2.0, top - loss * early_share),
      (seconds / 2.0, top - loss),
      ((loss + beyond) / rate, top + beyond),
      (3.0, idle),
      (1.0, idle),
    ],
  }
}

test "no sample from a clear slowdown of any shape is in a run, at any smoothing" (seed: u32) {
  var rng = random.new(seed)
  (seconds, loss) =
    (pick(edit rng, [0.5, 0.5, 0.9, 2.0, 8.0]), pick(edit rng, [100.0, 100.0, 170.0, 500.0]))
  before = 600.0 + pick(edit rng, [3000.0, 12_000.0]) * rng.float()
  drive = draw_run(edit rng, before, seconds, loss, 2000.0 * rng.float() + 100.0)
  tachometer = draw_tachometer(edit rng)
  (mended, noise) = (tachometer.record(drive, edit rng), drive.noise(0.0, loud_when_slowing))
  for window in smoothings {
    runs = runs_at(window, mended, noise, per_turn: tachometer.per_turn)
    expect runs.all(run => run.samples.all(sample => sample.level == 70.0))
  }
}

test "a run with a lift-off anywhere in it hesitates, at any smoothing" (seed: u32) {
  var rng = random.new(seed)
  (seconds, loss) = (pick(edit rng, [0.5, 0.5, 0.9]), pick(edit rng, [100.0, 100.0, 170.0]))
  before = pick(edit rng, [200.0, 400.0, 2000.0, 3800.0, 3950.0])
  drive = draw_run(edit rng, before, seconds, loss, 4000.0 - before)
  tachometer = draw_tachometer(edit rng)
  (mended, noise) = (tachometer.record(drive, edit rng), drive.noise(0.0, loud_when_slowing))
  for window in smoothings {
    runs = runs_at(window, mended, noise, per_turn: tachometer.per_turn)
    expect runs.map(run => (run.verdict, run.is_accepted)) == [(:hesitates, false)]
  }
}

// The verdicts that these legs get at each smoothing, if they're followed by a return to idle.
fn verdicts_of(legs: [(F64, F64)], offset: Offset = 0) -> List<List<Verdict>> {
  drive = Drive { legs: legs + [(3.0, idle), (1.0, idle)] }
  (mended, noise) = (pulses.mend(drive.pulses()), drive.noise(0.0, loud_when_slowing))
  smoothings.map(window => runs_at(window, mended, noise, offset).map(run => run.verdict))
}

test "a deep or long dip still makes two runs" {
  (seconds, bottom) = each((1.5, 3000.0), (3.5, 3850.0))
  legs: List<(F64, F64)> = [(2.0, idle), (10.0, 4000.0), (seconds, bottom), (10.0, bottom + 3000.0)]
  expect verdicts_of(legs).all(verdicts => verdicts == [:comparable, :comparable])
}

test "a dip as the clutch bites, or a blip on the way down, isn't a hesitation" {
  legs: List<(F64, F64)> = each(
    [(2.0, idle), (0.6, 850.0), (10.0, 5000.0)],
    [(2.0, idle), (10.0, 5000.0), (1.0, 4750.0), (0.2, 4830.0)],
  )
  expect verdicts_of(legs).all(verdicts => verdicts == [:comparable])
}

test "a short run still hesitates when smoothing leaves it no samples, unless it has no sound" {
  legs: List<(F64, F64)> = [(2.0, idle), (1.5, 3000.0), (0.5, 2900.0), (1.5, 5000.0)]
  expect verdicts_of(legs).all(verdicts => verdicts == [:hesitates])
  expect verdicts_of(legs, offset: 60_000_000).all(verdicts => verdicts == [:silent])
}
