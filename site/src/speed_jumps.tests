// Mending follows the usual gap, so a fault that lasts passes for another speed. The page can't
// know which speed is right, and has to say so.
import random
import test_tabs { BrowserTab, open_tab }
import ./helpers/drive_m { noise_m }
import ./helpers/drives {
  Drive, drive_d, echoed, logged, open_drive_d, pulse_text, smoothings, thinned,
}
import ./helpers/page { go_to, headline, open_with, pulse_warnings, set_offset, status, warnings }
import ./pipeline/turns { PulsesPerTurn }
import ./pipeline/units { seconds }

with test_tabs

const caution = "Pulses may be missed or doubled."

fn expect_jumps(tab: BrowserTab, count: Int, first: Str) {
  for words in pulse_warnings(tab) {
    expect words.contains("{caution} The log has {count} jumps in speed, the first at {first}")
  }

  go_to(tab, "pulses")
  expect headline(tab).starts_with("{count} jumps in speed left unexplained")
}

test "every other pulse missed from 3,000 rpm up is warned of, at every smoothing" {
  set_time_limit(180s)
  pulses =
    thinned(drive_d().pulses(), time => (drive_d().state_at(seconds(time))?.rpm else 0.0) >= 3000.0)
  tab = open_with(noise_m(), pulse_text(pulses))
  set_offset(tab)
  for window in smoothings {
    go_to(tab, "speed")
    tab.type("Smoothing", "{window}")
    expect_jumps(tab, 6, "7.4 s.")
  }

  expect status(tab, "pulses") == "6 faults found"
}

test "half a second of that is two jumps, and leaves the boom where it was" {
  tab = open_drive_d(thinned(drive_d().pulses(), time => 8.0 <= seconds(time) <= 8.5))
  expect_jumps(tab, 2, "8.0 s.")
  expect status(tab, "curve") == "Boom at 1,825 rpm"
}

test "a fault that lasts to the end is one jump, and is warned of even if there's no curve" {
  tab = open_with("", pulse_text(thinned(drive_d().pulses(), time => seconds(time) >= 45.0)))
  for stage in ["pulses", "curve"] {
    go_to(tab, stage)
    expect warnings(tab)[0].starts_with("{caution} The log has 1 jump in speed, at 45.0 s.")
  }
}

test "the example, a sound log, one that bounces and a gear change have neither warning" {
  set_time_limit(120s)
  gears = Drive { legs: [(4.0, 5500.0), (0.3, 3000.0), (6.0, 5500.0)] }
  tab = match each(0..4) {
    0 => open_tab("/")
    1 => open_drive_d(drive_d().pulses())
    2 => open_drive_d(drive_d().pulses().flat_map(time => [time, time + 300]))
    else => open_drive_d(gears.pulses())
  }

  for words in pulse_warnings(tab) {
    expect not words.contains(caution) and not words.contains("Pulses per turn looks wrong")
  }
}

type Sensor = sound | missing | doubling

// A double that comes in the first fifth of the gap is a bounce, and is mended.
test "whatever the sensor, and wherever it starts to fail, it's warned of just if it does" {
  set_time_limit(240s)
  (sensor, per_turn) = (each(Sensor.all), each<PulsesPerTurn>(0.5, 1, 2.5, 12))
  var rng = random.new(Int(sensor) * 1000 + per_turn.units)
  drive = drive_d(runs: 1)
  (from, share) = (2000.0 + 2500.0 * rng.float(), 0.3 + 0.4 * rng.float())
  truth = drive.pulse_seconds(per_turn).map(time => logged(time))
  failing = truth.filter(time => (drive.state_at(seconds(time))?.rpm else 0.0) >= from)
  (first, last) = (failing[0], failing[failing.size - 1])
  pulses = match sensor {
    :sound => truth
    :missing => thinned(truth, time => first <= time <= last)
    :doubling => echoed(truth, share, time => first <= time <= last)
  }

  tab = open_drive_d(pulses, per_turn)

  // A fault can leave no run comparable, and there's no picture without one.
  go_to(tab, "curve")
  if headline(tab) == "No run is accepted" { tab.click("Average run 1") }
  for words in pulse_warnings(tab) { expect words.contains(caution) == (sensor != :sound) }
  go_to(tab, "pulses")
  expect (headline(tab) == "No pulse needed mending") == (sensor == :sound)
}
