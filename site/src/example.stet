// Makes up a test drive, so that the page has something to show and the tests have a recording
// whose truth is known. It has all the troubles that the stages are there to deal with.
import random
import ./pipeline/turns { PulsesPerTurn }

// Both logs begin with this, so the page can tell if either is still in use.
pub const remark = "# A made-up example"

pub const pulses_per_turn: PulsesPerTurn = 2

// The sound meter was started this many seconds after the tachometer.
pub const meter_delay = 3.2

const idle = 900.0
const samples_per_second = 20

// The tachometer hears nothing between these two times, in the fifth run.
const dropout = (76.0, 76.5)

// A stretch of the drive, over which the speed moves to `to_rpm`.
data Leg { seconds: F64, to_rpm: F64 }

const legs: List<Leg> = [
  (6.0, idle),
  (11.5, 6000.0), (3.0, idle), (2.0, idle),
  (12.2, 6050.0), (3.2, idle), (1.6, idle),
  // The driver lifts off for a moment in the third run.
  (5.0, 3150.0), (0.9, 2980.0), (6.6, 5950.0), (3.0, idle), (2.2, idle),
  (11.0, 5900.0), (2.8, idle), (1.5, idle),
  (11.8, 6100.0), (3.1, idle), (2.4, idle),
  // The sixth is in too low a gear.
  (6.2, 6000.0), (2.9, idle), (1.8, idle),
  (12.5, 5980.0), (3.0, idle), (2.0, idle),
].map(((seconds, to_rpm)) => Leg { seconds, to_rpm })

// A resonance of the cabin.
data Boom { rpm: F64, decibels: F64, width: F64 }

const booms = [
  Boom { rpm: 2025.0, decibels: 4.5, width: 130.0 },
  Boom { rpm: 3425.0, decibels: 10.0, width: 170.0 },
  Boom { rpm: 4875.0, decibels: 5.5, width: 150.0 },
]

// What the car is doing at one moment.
data State { rpm: F64, is_pulling: Bool, leg: Int }

// The state at a time on the tachometer's clock, or none once the drive is over.
fn state_at(time: F64) -> State? {
  var start = 0.0, from_rpm = idle
  for index, leg in legs {
    done = (time - start) / leg.seconds
    if done < 1.0 {
      // An engine pulls a little less as it nears the top.
      eased = done + 0.15 * done * (1.0 - done)
      rpm = from_rpm + (leg.to_rpm - from_rpm) * eased
      return State { rpm, is_pulling: leg.to_rpm > from_rpm, leg: index }
    }

    (start, from_rpm) = (start + leg.seconds, leg.to_rpm)
  }

  none
}

pub fn pulse_log() -> Text {
  var rng = random.new(7), text = "{remark}\npulse_time_s\n", time = 0.0
  while state_at(time) is some(state) {
    halfway = state_at(time + pulse_gap(state) / 2.0) else break
    gap = pulse_gap(halfway)
    is_heard = not (dropout.0 < time < dropout.1) and not rng.chance(0.0012)
    if is_heard {
      text.add("{(time + rng.float() * 0.000_04).to_fixed(5)}\n")
      if rng.chance(0.0008) {
        text.add("{(time + gap * (0.1 + 0.4 * rng.float())).to_fixed(5)}\n")
      }
    }

    time += gap
  }

  text
}

fn pulse_gap(state: State) -> F64 { 60.0 / state.rpm / F64(pulses_per_turn) }

pub fn noise_log() -> Text {
  var rng = random.new(11), text = "{remark}\ntime_s,level_dB\n", time = 0.0
  while state_at(time + meter_delay) is some(state) {
    text.add("{time.to_fixed(2)},{(cabin_level(state) + 0.55 * rng.normal()).to_fixed(1)}\n")
    time += 1.0 / F64(samples_per_second)
  }

  text
}

fn cabin_level(state: State) -> F64 {
  resonance =
    booms.sum(boom => boom.decibels / (1.0 + ((state.rpm - boom.rpm) / boom.width).powi(2)))

  // No two runs meet quite the same road and wind.
  road = 0.9 * (F64(state.leg) * 2.3 + state.rpm / 900.0).sin()
  load = if state.is_pulling { 5.0 + resonance } else { 0.4 * resonance }
  54.0 + 0.0034 * state.rpm + load + road
}
