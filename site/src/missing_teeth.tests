// Mending fills in a wheel's missing teeth and removes an extra one, so the pulses that it gives
// in a turn aren't the number to enter.
import random
import test_tabs
import ./helpers/drives { drive_d, open_drive_d }
import ./helpers/page { enter, go_to, open_with, pulse_warnings, status, warnings }
import ./pipeline/turns { PulsesPerTurn }

with test_tabs

const field = "Pulses per turn"
const caution = "Pulses per turn looks wrong."

test "a wheel that's entered by the pulses that it gives is warned of, with the number to enter" {
  set_time_limit(240s)
  (pulses, given, right) = match each(0..4) {
    0 => (drive_d().wheel_pulses(60, place => place < 58), 58, 60)
    1 => (drive_d().wheel_pulses(36, place => place < 35), 35, 36)
    2 => (drive_d().wheel_pulses(12, place => place < 11), 11, 12)
    else => (drive_d().wheel_pulses(36, place => place is 0 | 1 | 9 | 18 | 27), 5, 4)
  }

  tab = open_drive_d(pulses, PulsesPerTurn(given))
  for words in pulse_warnings(tab) {
    expect words.contains(
      "{caution} The same repair recurs after every {given} logged pulses. Enter {right} instead"
    )
  }

  go_to(tab, "speed")
  expect tab.value(field) == "{given}"
  enter(tab, field, "{right}")
  for words in pulse_warnings(tab) { expect not words.contains(caution) }
  expect status(tab, "curve") == "Boom at 1,825 rpm"
}

test "the field says that missing teeth count" {
  tab = open_with("", "0\n1")
  go_to(tab, each("logs", "speed"))
  expect tab.is_visible("Missing teeth count, so a 60-2 wheel has 60.")
}

type Wheel = even | one_gap | two_gaps | extra_tooth

test "whatever the wheel, counting its pulses and doing as the page says gives the true boom" {
  set_time_limit(240s)
  (wheel, round) = (each(Wheel.all), each(0..3))
  var rng = random.new(Int(wheel) * 10 + round)
  (teeth, missing, extra) = (rng.between(12, 24), rng.between(1, 2), rng.between(1, 2))

  // There are four places to a tooth.
  places = List.filled_by(4 * teeth, place => match wheel {
    :even => place % 4 == 0
    :one_gap => place % 4 == 0 and place / 4 >= missing
    :two_gaps => place % 4 == 0 and place / 4 >= missing and place / 4 != 4
    :extra_tooth => place % 4 == 0 or place == extra
  })

  pulses = drive_d(runs: 1).wheel_pulses(places.size, place => places[place])
  tab = open_drive_d(pulses, PulsesPerTurn(places.count(has_tooth => has_tooth)))
  go_to(tab, "curve")
  if warnings(tab).join(" ").cut_text("Enter ").1 is some(advice) {
    go_to(tab, "speed")
    enter(tab, field, advice.cut(' ').0)
    go_to(tab, "curve")
  }

  expect status(tab, "curve") == "Boom at 1,825 rpm" and warnings(tab).is_empty()
}
