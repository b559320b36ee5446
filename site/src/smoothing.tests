// What moving the Smoothing slider may change, and what it may not.
import random
import test_tabs { BrowserTab, css, open_tab }
import ./example
import ./helpers/drives {
  Drive, drive_a, drive_b, drive_c, like_a_cabin, loud_when_slowing, noise_text, pulse_text,
  runs_at, smoothings,
}
import ./helpers/page { enter_offset, exported, go_to, headline, open_with, warnings }
import ./pipeline/noise { read_noise }
import ./pipeline/pulses

const hesitates = "Hesitates on the way up"

fn open_drive(drive: Drive) -> BrowserTab {
  tab = open_with(noise_text(drive.noise(0.0, loud_when_slowing)), pulse_text(drive.pulses()))
  go_to(tab, "clocks")
  tab.click("They share a clock")
  tab
}

fn open_drive_c() -> BrowserTab {
  open_with(
    noise_text(drive_c().noise(2.5, like_a_cabin)),
    pulse_text(drive_c().pulses(tick: 1000)),
  )
}

fn smooth(tab: BrowserTab, window: Int) {
  go_to(tab, "speed")
  tab.type("Smoothing", "{window}")
}

fn verdicts(tab: BrowserTab) -> List<Text> {
  go_to(tab, "runs")
  tab.texts(css(".runs td:nth-child(2)"))
}

// The level of each band in the CSV, which is blank for a gap.
fn exported_levels(tab: BrowserTab) -> List<Text> {
  exported(tab, "Export CSV").lines()[1..].map(line => "{line.split(',').list()[3]}")
}

test "the example's third run hesitates and is unticked, at every smoothing" with test_tabs {
  set_time_limit(120s)
  tab = open_tab("/")
  for window in smoothings {
    smooth(tab, window)
    expect verdicts(tab)[2] == hesitates and not tab.is_checked("Average run 3")
  }
}

test "no run of the example has a sample from its lift-off, at any smoothing" {
  mended = example.example_pulses()
  noise = read_noise(example.noise_log(), :seconds).rows
  for window in smoothings {
    runs = runs_at(window, mended, noise, offset: 3_200_000)
    expect not runs[2].samples.is_empty()
    expect runs.flat_map(run => run.samples).count(it => 44_500_000 <= it.time <= 45_400_000) == 0
  }
}

test "a run with the smallest clear slowdown isn't accepted, at any smoothing" with test_tabs {
  set_time_limit(120s)
  tab = open_drive(drive_a())
  for window in smoothings {
    smooth(tab, window)
    expect verdicts(tab) == [hesitates]
    go_to(tab, "curve")
    expect headline(tab) == "No run is accepted"
  }
}

test "ticking that run averages nothing from its slowdown, whenever it begins" with test_tabs {
  set_time_limit(300s)
  tab = open_drive(drive_a(idling: 3.0 + F64(each(0..10)) / 10.0))
  go_to(tab, "curve")
  tab.click("Average run 1")
  for window in smoothings {
    smooth(tab, window)
    levels = exported_levels(tab).filter(level => level != "")
    expect not levels.is_empty() and levels.all(level => level == "70.00")
    expect headline(tab) == "No boom stands out"
  }
}

test "a straight run is comparable and fills every band, at every smoothing" with test_tabs {
  set_time_limit(120s)
  tab = open_drive(drive_b())
  for window in smoothings {
    smooth(tab, window)
    expect verdicts(tab) == ["Comparable"]
    levels = exported_levels(tab)
    expect not levels.is_empty() and levels.all(level => level == "70.00")
  }
}

// At each smoothing, the milliseconds at which the first and the last sample were taken.
const straight_run_ends: List<(Int, Int)> = [
  (3125, 12875), (3175, 12775), (3175, 12625), (3275, 12475), (3425, 12475),
  (3525, 12175), (3525, 12125), (3625, 12175), (3575, 11825), (3525, 11675),
  (3875, 11675), (3975, 11825), (3675, 11575), (3975, 11025), (3525, 11075),
  (3775, 11025), (4025, 10875), (4125, 11375), (4375, 11025), (3575, 10625),
]

test "a straight run loses only the margins at its ends" {
  (mended, noise) = (pulses.mend(drive_b().pulses()), drive_b().noise(0.0, loud_when_slowing))
  for index, (first, last) in straight_run_ends {
    [run] = runs_at(smoothings[index], mended, noise) else panic("there's one run")
    expect run.samples.map(sample => sample.time)
      == noise.map(row => Int(row.time)).filter(time => first <= time / 1000 <= last)
  }
}

test "raising the smoothing rescues a jagged log" with test_tabs {
  set_time_limit(120s)
  tab = open_drive_c()
  enter_offset(tab, "2.5")
  for window in [500, 1000] {
    smooth(tab, window)
    expect verdicts(tab) == ["Comparable", "Comparable", "Comparable"]
    levels = exported_levels(tab)
    expect not levels.is_empty() and not levels.has("")
  }
}

test "a run that she unticked stays out when smoothing splits it at a dropout" with test_tabs {
  set_time_limit(120s)
  heard = drive_b().pulses().filter(time => not (7_200_000 < time < 8_700_000))
  tab = open_with(noise_text(drive_b().noise(0.0, like_a_cabin)), pulse_text(heard))
  expect verdicts(tab) == ["Comparable"]
  tab.click("Average run 1")
  smooth(tab, 600)
  expect verdicts(tab) == ["Comparable", "Comparable"]
  expect headline(tab) == "Averaging 0 of 2 runs"
}

test "the Speed and Runs stages say which slowdowns smoothing can hide" with test_tabs {
  tab = open_tab("/")
  go_to(tab, "speed")
  expect tab.has_text(css(".slider small"), "can then hide a slowdown of under 0.5 s or 100 rpm")
  go_to(tab, "runs")
  expect tab.has_text(
    css(".finding p"),
    "timed to 0.1 ms or finer, no sample is used from a slowdown that lasts 0.5 s and loses 100 rpm. Smoothing can hide a smaller one.",
  )
}

// What the Clocks stage's tab says at each smoothing, such as "3.22 s, estimated".
fn offsets(tab: BrowserTab) -> List<Text> {
  smoothings.map(window => {
    smooth(tab, window)
    tab.texts(css(".stage-clocks small"))[0]
  })
}

fn is_one_estimate(shown: [Text], origin: Str, lowest: F64, highest: F64) -> Bool {
  seconds = shown[0].strip_suffix(" s, {origin}")?.to_float() else return false
  lowest <= seconds <= highest and shown.all(other => other == shown[0])
}

test "the example has one estimate, and its boom stays put, at every smoothing" with test_tabs {
  set_time_limit(120s)
  tab = open_tab("/")
  expect is_one_estimate(offsets(tab), "checked", 3.1, 3.3)
  for window in smoothings {
    smooth(tab, window)
    expect tab.texts(css(".stage-curve small"))[0] is "Boom at 3,375 rpm" | "Boom at 3,425 rpm"
      | "Boom at 3,475 rpm"
  }
}

test "a jagged log has one good estimate, at every smoothing" with test_tabs {
  set_time_limit(120s)
  expect is_one_estimate(offsets(open_drive_c()), "estimated", 2.3, 2.7)
}

test "an offset that's set by hand stays as it was set, at every smoothing" with test_tabs {
  set_time_limit(120s)
  expect offsets(open_drive(drive_b())).all(shown => shown == "0.00 s, set by hand")
}

// All that the Clocks stage says about the offset.
fn clock_findings(tab: BrowserTab) -> List<Text> {
  go_to(tab, "clocks")
  tab.texts(css(".stage-clocks small, h2, .presets button"))
    + warnings(tab)
    + tab.texts(css("dd"))[..1]
}

// With 5 dB of scatter, the fit is close to the line between an estimate and a guess.
test "moving the smoothing changes nothing about any drive's clocks" with test_tabs {
  set_time_limit(300s)
  var rng = random.new(each(0..20))
  drive = Drive {
    legs: [
      (3.0, drives.idle),
      (5.0 + 15.0 * rng.float(), 5000.0),
      (3.0, drives.idle),
      (2.0, drives.idle),
    ],
  }

  (scatter, tick) = ([0.0, 5.0, 20.0][rng.below(3)], [1, 100, 1000][rng.below(3)])
  noise = drive.noise(2.0 * rng.float(), state => like_a_cabin(state) + scatter * rng.normal())
  tab = open_with(noise_text(noise), pulse_text(drive.pulses(tick)))
  usual = clock_findings(tab)
  for window in [50, smoothings[rng.below(smoothings.size)], 1000] {
    smooth(tab, window)
    expect clock_findings(tab) == usual
  }
}
