// Mending fills in a wheel's missing teeth and removes an extra one, so the pulses that it gives
// in a turn aren't the number to enter.
import test_tabs
import ./drives { drive_d }
import ./rig { enter, go_to, open_drive_d, status }
import ./pipeline/speed { PulsesPerTurn }
import ./speed_jumps { pulse_warnings }

with test_tabs

const field = "Pulses per turn"
const caution = "Pulses per turn looks wrong."

test "a wheel that's entered by the pulses that it gives is warned of, with the number to enter" {
  set_time_limit(240s)
  (pulses, given, right) = match each(0..4) {
    0 => (drive_d().wheel_pulses(60, place => place < 58), 58, 60)
    1 => (drive_d().wheel_pulses(36, place => place < 35), 35, 36)
    2 => (drive_d().wheel_pulses(12, place => place < 11), 11, 12)
    else => (drive_d().wheel_pulses(36, place => place is 0 | 1 | 9 | 18 | 27), 5, 4)
  }

  tab = open_drive_d(pulses, PulsesPerTurn(given))
  for words in pulse_warnings(tab) {
    expect words.contains(
      "{caution} The same repair recurs after every {given} logged pulses. Enter {right} instead"
    )
  }

  go_to(tab, "speed")
  expect tab.value(field) == "{given}"
  enter(tab, field, "{right}")
  for words in pulse_warnings(tab) { expect not words.contains(caution) }
  expect status(tab, "curve") == "Boom at 1,825 rpm"
}
