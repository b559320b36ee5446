// Estimates how far apart the two loggers' clocks are. A cabin gets louder with engine speed, and
// louder again while the engine pulls. So the search slides one log along the other, and stops
// where those two explain the sound best. The sudden changes of throttle are what pin it down.
import ./fitting { Sums }
import ./logs { Measurement }
import ./pulses { Mended }
import ./speed { Reading, Trace, WindowMillis }
import ./turns { PulsesPerTurn }
import ./units { Offset, micros_per_second }

// `fit` is the share of the level's variation that the engine explains at `offset`, from 0 to 1.
pub type Alignment { pub readonly offset: Offset, pub readonly fit: F64, engine: Engine }

// Below this, an estimate is little better than a guess.
pub const trusted_fit = 0.6

// An estimate is rounded to this, which is finer than it can be trusted.
const finest_step = micros_per_second / 100

// The speed is measured here, so that the engineer's smoothing can't move the offset. A long window
// blurs the changes of throttle, but on a jagged log a short one hides them.
const usual_window: WindowMillis = 200
const longer_windows: List<WindowMillis> = [300, 400, 500, 600, 700, 800, 900, 1000]

// A longer window has to explain this share of what a shorter one left unexplained.
const least_improvement = 0.01

// These keep the search quick however long the logs are.
const coarse_rows = 400
const fine_rows = 4000
const most_tries = 3000

// An engine that gains this many rpm a second is taken to be pulling fully.
const full_pull = 200.0

// A trace, and how hard the engine pulls over each of its steps.
data Engine { trace: Trace, pulls: List<F64> }

// It's none if the logs are too short or too flat to say anything.
pub fn estimate(mended: Mended, per_turn: PulsesPerTurn, noise: [Measurement]) -> Alignment? {
  usual = try search(Engine(speed.measure(mended, per_turn, usual_window)), noise)
  rows = thin(noise, fine_rows)
  var best = usual
  for window in longer_windows {
    engine = Engine(speed.measure(mended, per_turn, window))
    to_beat = best.fit + least_improvement * (1.0 - best.fit)

    // Refining takes time, so it's only done if this window already does better where the logs lie.
    if compare(engine, rows, best.offset).fit() <= to_beat { continue }
    found = refine(engine, rows, best.offset, micros_per_second) else continue
    if found.fit > to_beat { best = found }
  }

  // On a jagged log, the first search may even have matched the wrong runs.
  if best.fit > usual.fit { search(best.engine, noise) else best } else { usual }
}

fn search(engine: Engine, noise: [Measurement]) -> Alignment? {
  earliest = (try engine.trace.readings.first()).time - (try noise.last()).time
  latest = (try engine.trace.readings.last()).time - (try noise.first()).time
  step = max((latest - earliest) / most_tries, micros_per_second / 4)
  rough = best_offset(engine, thin(noise, coarse_rows), earliest, latest, step)
  refine(engine, thin(noise, fine_rows), rough, step)
}

// Homes in on the best offset that's within about two steps of a rough one.
fn refine(engine: Engine, rows: [Measurement], rough: Int, rough_step: Int) -> Alignment? {
  var offset = rough, step = rough_step
  while step > finest_step {
    reach = 2 * step
    step = max(step / 5, finest_step)
    offset = best_offset(engine, rows, offset - reach, offset + reach, step)
  }

  rounded = try Offset.of((offset + finest_step / 2).floor_div(finest_step) * finest_step)
  fit = compare(engine, rows, rounded).fit()
  if fit > 0.0 { Alignment { offset: rounded, fit, engine } } else { none }
}

// What the fit would be at any offset, where the logs then overlap.
pub fn Alignment.fit_at(self, noise: [Measurement], offset: Offset) -> F64 {
  compare(@engine, thin(noise, fine_rows), offset).fit()
}

// A fit counts for as much as the logs overlap. Otherwise the last run of one log would match the
// first of the other just as well.
fn best_offset(engine: Engine, rows: [Measurement], from: Int, to: Int, step: Int) -> Int {
  var best = from, best_score = 0.0
  for index in 0..=(to - from) / step {
    offset = from + index * step
    sums = compare(engine, rows, offset)
    score = sums.fit() * sums.count
    if score > best_score { (best, best_score) = (offset, score) }
  }

  best
}

fn thin(noise: [Measurement], most: Size) -> List<Measurement> {
  count = min(noise.size, most)
  List.filled_by(count, index => noise[index * noise.size / count])
}

fn compare(engine: Engine, rows: [Measurement], offset: Int) -> Sums {
  var sums = Sums()
  for row in rows {
    time = row.time + offset
    step = engine.trace.step_at(time) else continue
    (from, to) = (engine.trace.readings[step], engine.trace.readings[step + 1])
    if to.follows_gap { continue }

    rpm = F64(from.rpm) + slope(from, to) * units.seconds(time - from.time)
    sums.add(row.level, rpm, engine.pulls[step])
  }

  sums
}

// The throttle opens or shuts partway through a step, whose slope is then between those of its
// neighbors. Counting that step as all or nothing would put every such moment early.
fn Engine.new(trace: Trace) -> Engine {
  readings = trace.readings
  slopes =
    List.filled_by(max(readings.size - 1, 0), step => slope(readings[step], readings[step + 1]))
  pulls = List.filled_by(slopes.size, step => {
    var (lowest, highest) = (0.0, 0.0)
    for near in slopes[max(step - 2, 0)..min(step + 3, slopes.size)] {
      (lowest, highest) = (min(lowest, near), max(highest, near))
    }

    if highest == 0.0 { return 0.0 }
    min(highest / full_pull, 1.0) * (slopes[step] - lowest) / (highest - lowest)
  })

  Engine { trace, pulls }
}

// In rpm a second.
fn slope(from: Reading, to: Reading) -> F64 {
  F64(to.rpm - from.rpm) / units.seconds(to.time - from.time)
}
