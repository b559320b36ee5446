// An ignition pickup can give a half in the pulses per turn.
import test_tabs { css, wait }
import ./helpers/drives {
  Drive, drive_d, idle, logged, loud_when_slowing, noise_text, open_drive_d, pulse_text, smoothings,
}
import ./helpers/page { enter, enter_offset, exported, go_to, headline, open_with, status }
import ./pipeline/turns { PulsesPerTurn }

with test_tabs

const halves: List<PulsesPerTurn> = [0.5, 1.5, 2.5]
const field = "Pulses per turn"

test "a drive that's logged with a half gives its runs and its boom" {
  set_time_limit(120s)
  per_turn = each(halves)
  tab = open_drive_d(drive_d().pulse_seconds(per_turn).map(time => logged(time)), per_turn)
  wait(1s)
  tab.reload()
  expect headline(tab) == "The cabin booms at 1,825 rpm"
  expect tab.has_text(css(".controls"), "none empty")
  sheet = exported(tab, "Export CSV")
  go_to(tab, "runs")
  expect tab.texts(css(".runs td:nth-child(2)")) == ["Comparable", "Comparable", "Comparable"]
  expect "Up to 5,400 rpm" <= status(tab, "speed") <= "Up to 5,500 rpm"

  go_to(tab, "speed")
  for refused in ["0", "1.25", "3600.5"] { enter(tab, field, refused) }
  expect exported(tab, "Export CSV") == sheet
  go_to(tab, "logs")
  expect tab.value(field) == "{per_turn}"
}

test "the field gives its range, and takes both ends of it" {
  tab = open_with("", "0\n1")
  go_to(tab, each("logs", "speed"))
  expect tab.is_visible("0.5 to 3,600, in steps of 0.5")
  for count in ["0.5", "3600", "3599.5", "2"] {
    enter(tab, field, count)
    wait(1s)
    tab.reload()
    go_to(tab, "logs")
    expect tab.value(field) == count
  }
}

test "with a half, a lift-off hesitates and gives no sample, at any smoothing" {
  set_time_limit(300s)
  per_turn = each(halves)
  drive = Drive {
    legs: [(3.0, idle), (2.25, 2000.0), (0.5, 1900.0), (8.0, 5500.0), (4.0, idle), (2.0, idle)],
  }

  pulses = drive.pulse_seconds(per_turn).map(time => logged(time))
  tab = open_with(noise_text(drive.noise(2.5, loud_when_slowing)), pulse_text(pulses))
  enter(tab, field, "{per_turn}")
  enter_offset(tab, "2.5")
  for window in smoothings {
    go_to(tab, "speed")
    tab.type("Smoothing", "{window}")
    go_to(tab, "runs")
    expect tab.texts(css(".runs td:nth-child(2)")) == ["Hesitates on the way up"]
    expect not tab.is_checked("Average run 1")
    tab.click("Average run 1")
    levels = exported(tab, "Export CSV").lines()[1..].map(line => "{line.split(',').list()[3]}")
    expect levels.has("70.00") and levels.all(level => level is "70.00" | "")
    go_to(tab, "runs")
    tab.click("Go back to the suggested runs")
  }
}
