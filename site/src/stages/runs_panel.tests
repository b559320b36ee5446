import test_tabs { BrowserTab, css, open_tab }
import ../helpers/charts { read_path }
import ../helpers/drives { Drive, drive_d, idle, logged, open_drive_d }
import ../helpers/page { enter, go_to, headline, offset_field, status, warnings }
import ../helpers/rig { open_rig, rig_noise, rig_pulses }

with test_tabs

fn open_runs() -> BrowserTab {
  tab = open_rig()
  go_to(tab, "runs")
  tab
}

fn column(tab: BrowserTab, number: Int) -> List<Text> {
  tab.texts(css(".runs td:nth-child({number})"))
}

fn is_near(cells: [Text], expected: [F64], tolerance: F64) -> Bool {
  cells.size == expected.size and every index, cell in cells {
    cell.replace(",", "").to_float() is some(number) and number.is_near(expected[index], tolerance)
  }
}

fn ticked(tab: BrowserTab) -> List<Int> {
  [1, 2, 3].filter(run => tab.is_checked("Average run {run}"))
}

// A sweep's ends are only known to within a reading, which is 0.2 s, or 100 rpm in the quick run.
test "the table has the rig's three runs, and the quick one is left out" {
  tab = open_runs()
  expect headline(tab) == "Averaging 2 of 3 runs" and ticked(tab) == [1, 2]
  expect column(tab, 2) == ["Comparable", "Comparable", "125% faster than the median"]
  expect is_near(column(tab, 3), [2.0, 16.0, 29.0], 0.2)
  expect is_near(column(tab, 4), [1000.0, 1000.0, 1000.0], 100.0)
  expect is_near(column(tab, 5), [3000.0, 3000.0, 3000.0], 100.0)
  expect column(tab, 6) == ["200", "222", "500"]

  // That's 20 a second, less the tenth that wasn't logged and the margins at the two ends.
  expect is_near(column(tab, 7), [164.0, 146.0, 56.0], 4.0)
}

test "the charts show each run's samples where they were taken, and its ramp from zero" {
  set_time_limit(120s)
  tab = open_runs()
  samples = read_path(tab, "The runs in the drive", "[data-run='2']").map(dot => dot[0])
  expect "{samples.size}" == column(tab, 7)[1]
  expect samples.all(
    dot => 16.0 < dot.x < 25.0 and dot.y.is_near(1000.0 + 222.2 * (dot.x - 16.0), 3.0)
  )
  [ramp] =
    read_path(tab, "The runs laid over each other", "[data-run='3']") else panic("it's unbroken")
  expect ramp[0].x.is_near(0.0, 0.02) and ramp[ramp.size - 1].x.is_near(4.0, 0.3)
  expect tab.count(css("path.rejected")) == 2 and tab.count(css("path.rejected[data-run='3']")) == 2
}

test "the engineer's choices outlast a change of settings, until she takes them back" {
  tab = open_runs()
  tab.click("Average run 1")
  tab.click("Average run 3")
  tab.type("Rate tolerance", "100")
  go_to(tab, "speed")
  tab.type("Smoothing", "400")
  go_to(tab, "runs")
  expect ticked(tab) == [2, 3]
  tab.click("Go back to the suggested runs")
  expect ticked(tab) == [1, 2] and tab.is_disabled("Go back to the suggested runs")
  tab.type("Rate tolerance", "5")
  expect column(tab, 2)[0] == "10% slower than the median" and ticked(tab) == [2]
}

test "choices outlast a new noise log, but not a new pulse log" {
  tab = open_runs()
  tab.click("Average run 1")
  go_to(tab, "logs")
  tab.paste("Noise log", "time,level\n{rig_noise()}")
  go_to(tab, "runs")
  expect not tab.is_disabled("Go back to the suggested runs")
  go_to(tab, "logs")
  tab.paste("Pulse log", "time\n{rig_pulses()}")
  expect tab.is_visible("The pulse log has changed, so its runs are judged afresh.")
  go_to(tab, "runs")
  expect tab.is_disabled("Go back to the suggested runs")
}

test "a run that has no sound can't be ticked" {
  tab = open_rig()
  enter(tab, offset_field, "10")
  go_to(tab, "runs")
  expect column(tab, 2)[0] == "No usable samples" and tab.is_disabled("Average run 1")
}

test "if no sweep is large enough, the setting can still be put back" {
  tab = open_runs()
  tab.type("Least rise", "2500")
  expect headline(tab) == "No rising sweep was found" and warnings(tab).size == 1
  tab.type("Least rise", "1500")
  expect headline(tab) == "Averaging 2 of 3 runs"
}

test "the example's hesitant run is named" {
  tab = open_tab("/")
  go_to(tab, "runs")
  expect column(tab, 2)[2] == "Hesitates on the way up"
}

// The Runs stage, with one pulse to a turn, less the first four after each of these seconds.
fn open_with_holes(drive: Drive, holes: [F64]) -> BrowserTab {
  var times = drive.pulse_seconds(1)
  for hole in holes {
    first = times.partition_point(time => time <= hole)
    times.remove_range(first, first + 4)
  }

  tab = open_drive_d(times.map(time => logged(time)), 1)
  go_to(tab, "runs")
  tab
}

const could_hide = "Missed pulses could hide a lift-off there."

test "a run with a blind spot is named, and keeps its verdict and its tick" {
  set_time_limit(120s)
  tab = open_with_holes(drive_d(), [21.2])
  expect warnings(tab) == ["Run 2 has a blind spot. {could_hide}"]
  expect column(tab, 2) == ["Comparable", "Comparable", "Comparable"] and ticked(tab) == [1, 2, 3]
  expect status(tab, "curve") == "Boom at 1,825 rpm"
}

// The second run begins at 19 s, and a blind spot ends half a second after its hole.
test "a blind spot names a run only if it reaches it" {
  set_time_limit(120s)
  expect warnings(open_with_holes(drive_d(), [])).is_empty()
  expect warnings(open_with_holes(drive_d(), [17.6])).is_empty()
  expect warnings(open_with_holes(drive_d(), [18.4])) == ["Run 2 has a blind spot. {could_hide}"]
}

test "every run with a blind spot is named once, however many there are" {
  set_time_limit(120s)
  run: List<(F64, F64)> = [(2.0, idle), (4.0, 2600.0), (2.0, idle)]
  drive = Drive { legs: List.filled(14, run).flat_map(legs => legs) }
  holes = List.filled_by(13, index => 8.0 * F64(index) + 3.0) + [100.5]
  expect warnings(open_with_holes(drive, holes))
    == ["Runs 1, 2, 3, 4, 5, 6, 7, 8, 9, 10, 11, 12 and 13 each have a blind spot. {could_hide}"]
}
