// A recording for the page tests, which is simple enough to work every answer out by hand.
//
// The engine idles at 1,000 rpm, and climbs to 3,000 three times, in 10, 9 and 4 seconds. The runs
// measure 70, 76 and 90 dB, and 10 dB more from 2,000 to 2,200 rpm. Nothing is logged from 2,400
// to 2,600 rpm. Slowing down is 120 dB, so one such sample would show in any average.
import test_tabs { BrowserTab }
import ./page { enter_offset, go_to, open_with }

// The sound meter was started this many seconds before the tachometer.
const meter_lead = 5.0

data Leg { seconds: F64, from: F64, to: F64, level: F64 }

const legs: List<Leg> = [(10.0, 70.0), (9.0, 76.0), (4.0, 90.0)].flat_map(((seconds, level)) => [
  Leg { seconds: 2.0, from: 1000.0, to: 1000.0, level: 50.0 },
  Leg { seconds, from: 1000.0, to: 3000.0, level },
  Leg { seconds: 2.0, from: 3000.0, to: 1000.0, level: 120.0 },
])

// The leg that the drive is on, and the speed.
fn leg_at(time: F64) -> (Leg, F64)? {
  var left = time
  for leg in legs {
    if left < leg.seconds {
      return (leg, leg.from + (leg.to - leg.from) * left / leg.seconds)
    }

    left -= leg.seconds
  }

  none
}

// Two pulses to a turn.
pub fn rig_pulses() -> Text {
  var text = "", time = 0.0
  while leg_at(time) is some((_, rpm)) {
    text.add("{time.to_fixed(6)}\n")
    time += 30.0 / (leg_at(time + 15.0 / rpm)?.1 else rpm)
  }

  text
}

// The rig's pulses, with 0.3 s lost from every second.
pub fn choppy_pulses() -> Text {
  rig_pulses()
    .lines()
    .filter(line => not (line.cut('.').1?.first_bytes(1) is "7" | "8" | "9"))
    .join("\n")
}

pub fn rig_noise() -> Text {
  var text = ""
  for tick in 0..700 {
    time = F64(tick) / 20.0 + 0.025
    (leg, rpm) = leg_at(time) else break
    if 2398.0 < rpm < 2602.0 { continue }
    boom = if leg.to > leg.from and 2000.0 < rpm < 2200.0 { 10.0 } else { 0.0 }
    text.add("{(time + meter_lead).to_fixed(3)},{leg.level + boom}\n")
  }

  text
}

// A level that depends on nothing but the speed, on the tachometer's own clock.
pub fn speed_as_noise() -> Text {
  List
    .filled_by(340, tick => F64(tick) / 10.0)
    .map(time => "{time},{(leg_at(time)?.1 else 0.0) / 50.0}")
    .join("\n")
}

// Opens the rig's recording with its true offset, which can't be estimated from such odd levels.
pub fn open_rig() -> BrowserTab {
  tab = open_with(rig_noise(), rig_pulses())
  enter_offset(tab, "{-meter_lead}")
  tab
}

// The rig's curve, in bands of 200 rpm.
pub fn open_curve() -> BrowserTab {
  tab = open_rig()
  go_to(tab, "curve")
  tab.type("Band width", "200")
  tab
}
