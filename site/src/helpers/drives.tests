// Drives whose speed goes in straight lines, so that a test knows just when the engine slows down.
import test_tabs { BrowserTab }
import ../pipeline/logs { Measurement }
import ../pipeline/pulses { Mended }
import ../pipeline/runs { Run }
import ../pipeline/slowdowns { find_slowdowns }
import ../pipeline/speed { WindowMillis }
import ../pipeline/sweeps
import ../pipeline/turns { PulsesPerTurn }
import ../pipeline/units { Offset, Time }
import ./page { enter, enter_offset, open_with }

// Each position of the Smoothing slider.
pub const smoothings: List<WindowMillis> = List.filled_by(20, index => 50 + 50 * index)

// Every drive begins at this speed.
pub const idle = 1000.0

// Each leg has a number of seconds, and the speed that it moves to in that time.
pub data Drive { legs: List<(F64, F64)> }

pub data State { rpm: F64, rpm_per_second: F64 }

// A run with the smallest clear slowdown in it.
pub fn drive_a(idling: F64 = 3.0) -> Drive {
  Drive {
    legs: [(idling, idle), (4.5, 3000.0), (0.5, 2900.0), (5.5, 5400.0), (4.0, idle), (2.0, idle)],
  }
}

// The same run without it.
pub fn drive_b() -> Drive {
  Drive { legs: [(3.0, idle), (10.0, 5400.0), (4.0, idle), (2.0, idle)] }
}

// Three slow runs, which are jagged if the pulses are timed to a millisecond.
pub fn drive_c() -> Drive {
  run: List<(F64, F64)> = [(40.0, 5500.0), (4.0, idle), (2.0, idle)]
  Drive { legs: [(3.0, idle)] + run + run + run }
}

// Runs of 10 s, for a cabin that booms. Each ends with 4 s of slowing down and 2 s at idle.
pub fn drive_d(runs: Size = 3) -> Drive {
  run: List<(F64, F64)> = [(10.0, 5500.0), (4.0, idle), (2.0, idle)]
  Drive { legs: [(3.0, idle)] + run.repeat(runs) }
}

// It's none once the drive is over.
pub fn Drive.state_at(self, time: F64) -> State? {
  var start = 0.0, from_rpm = idle
  for (seconds, to_rpm) in @legs {
    if time < start + seconds {
      rpm_per_second = (to_rpm - from_rpm) / seconds
      return State { rpm: from_rpm + rpm_per_second * (time - start), rpm_per_second }
    }

    (start, from_rpm) = (start + seconds, to_rpm)
  }

  none
}

// The exact time of each pulse, in seconds.
pub fn Drive.pulse_seconds(self, per_turn: PulsesPerTurn = 2) -> List<F64> {
  var times = List<F64>(), start = 0.0, from_rpm = idle, turned = 0.0
  for (seconds, to_rpm) in @legs {
    (pace, gain) = (from_rpm / 60.0, (to_rpm - from_rpm) / 60.0 / seconds)
    turns = (from_rpm + to_rpm) / 120.0 * seconds
    loop {
      ahead = F64(times.size) / F64(per_turn) - turned
      if ahead >= turns { break }
      times.push(start + 2.0 * ahead / (pace + (pace * pace + 2.0 * gain * ahead).sqrt()))
    }

    (start, from_rpm, turned) = (start + seconds, to_rpm, turned + turns)
  }

  times
}

// A time as a logger writes it, to the nearest `tick` microseconds.
pub fn logged(seconds: F64, tick: Int = 1) -> Time {
  Time((seconds * 1e6 / F64(tick)).round().to_int_clamped() * tick)
}

pub fn Drive.pulses(self, tick: Int = 1) -> List<Time> {
  @pulse_seconds().map(time => logged(time, tick))
}

// A wheel has this many even places, and gives a pulse at each one that has a tooth.
pub fn Drive.wheel_pulses(
  self,
  places: Int,
  has_tooth: fn(Int) -> Bool,
  tick: Int = 1,
) -> List<Time> {
  var times = List<Time>()
  for index, time in @pulse_seconds(PulsesPerTurn(places)) {
    if has_tooth(index % places) { times.push(logged(time, tick)) }
  }

  times
}

// Leaves out every other pulse, while the sensor is failing.
pub fn thinned(times: [Time], is_failing: fn(Time) -> Bool) -> List<Time> {
  var heard = List<Time>()
  for index, time in times {
    if index % 2 == 0 or not is_failing(time) { heard.push(time) }
  }

  heard
}

// Adds a pulse this share of the way to the next, while the sensor is failing.
pub fn echoed(times: [Time], share: F64, is_failing: fn(Time) -> Bool) -> List<Time> {
  var heard = List<Time>()
  for index, time in times {
    heard.push(time)
    if is_failing(time) and times.get(index + 1) is some(next) {
      heard.push(time + (F64(next - time) * share).to_int_clamped())
    }
  }

  heard
}

// Drive D's pulses, with some written twice, and a silence of six pulses after some others.
pub fn with_losses(dropouts: Int, repeats: Int) -> List<Time> {
  var times = List<Time>()
  for index, time in drive_d().pulses() {
    (stretch, place) = (index / 400, index % 400)
    if not (stretch < dropouts and 100 <= place < 106) { times.push(time) }
    if stretch < repeats and place == 300 { times.push(time) }
  }

  times
}

// The meter is started `delay` seconds after the tachometer.
pub fn Drive.noise(self, delay: F64, level: fn(State) -> F64) -> List<Measurement> {
  var rows = List<Measurement>()
  loop {
    time = 0.025 + F64(rows.size) / 20.0
    state = @state_at(time + delay) else return rows
    rows.push(Measurement { time: logged(time), level: level(state) })
  }
}

// One sample from a slowdown would show in any average.
pub fn loud_when_slowing(state: State) -> F64 {
  if state.rpm_per_second < 0.0 { 120.0 } else { 70.0 }
}

pub fn like_a_cabin(state: State) -> F64 {
  55.0 + 0.0035 * state.rpm + (if state.rpm_per_second > 0.0 { 5.0 } else { 0.0 })
}

// It booms at 1,825 rpm while climbing, and is logged to 0.1 dB.
pub fn booming(state: State) -> F64 {
  boom = max(10.0 - (state.rpm - 1825.0).abs() / 20.0, 0.0)
  (like_a_cabin(state) + (if state.rpm_per_second > 0.0 { boom } else { 0.0 })).round_to(1)
}

pub fn pulse_text(times: [Time]) -> Text { times.map(written).join("\n") }

pub fn noise_text(rows: [Measurement]) -> Text {
  rows.map(row => "{written(row.time)},{row.level.to_fixed(3)}").join("\n")
}

fn written(time: Time) -> Text { units.seconds(time).to_fixed(6) }

// Opens the sound of drive D beside these pulses, with the true offset set by hand.
pub fn open_drive_d(pulses: [Time], per_turn: PulsesPerTurn = 2) -> BrowserTab {
  tab = open_with(noise_text(drive_d().noise(2.5, booming)), "")
  enter(tab, "Pulses per turn", "{per_turn}")
  tab.paste("Pulse log", pulse_text(pulses))
  enter_offset(tab, "2.5")
  tab
}

// The runs at the usual settings, but for the smoothing.
pub fn runs_at(
  window: WindowMillis,
  mended: Mended,
  noise: [Measurement],
  offset: Offset = 0,
  per_turn: PulsesPerTurn = 2,
) -> List<Run> {
  trace = speed.measure(mended, per_turn, window)
  runs.assess(
    trace,
    find_slowdowns(mended, per_turn),
    sweeps.cut(trace, 1000),
    noise,
    offset,
    25,
    [],
  )
}
