// A pulse log that's too coarse or too patchy ends runs early, and the page has to say so.
import test_tabs { BrowserTab }
import ./helpers/drives { Drive, drive_d, idle, open_drive_d, with_losses }
import ./helpers/page { exported, go_to, pulse_warnings, status, warnings }
import ./pipeline/turns { PulsesPerTurn }

with test_tabs

const caution = "The pulse log may have cut runs short"

// The last `missing` of its teeth give no pulse. `tick` is in microseconds.
data Wheel { teeth: Int, missing: Int = 0, tick: Int }

fn open_wheel(wheel: Wheel, drive: Drive = drive_d()) -> BrowserTab {
  Wheel { teeth, missing, tick } = wheel
  open_drive_d(drive.wheel_pulses(teeth, it => it < teeth - missing, tick), PulsesPerTurn(teeth))
}

test "a wheel that's timed too coarsely for its teeth is warned of" {
  set_time_limit(180s)
  wheel = each(Wheel { teeth: 60, missing: 2, tick: 100 }, Wheel { teeth: 12, tick: 1000 })
  expect pulse_warnings(open_wheel(wheel)).all(words => words.contains(caution))
}

test "one that's timed finely enough isn't, and gives the boom" {
  set_time_limit(180s)
  wheel = each(
    Wheel { teeth: 60, missing: 2, tick: 10 },
    Wheel { teeth: 60, tick: 100 },
    Wheel { teeth: 4, tick: 1000 },
  )
  tab = open_wheel(wheel)
  expect not pulse_warnings(tab).any(words => words.contains(caution))
  expect status(tab, "curve") == "Boom at 1,825 rpm"
}

test "ten dropouts and ten repeated times pass without a warning" {
  set_time_limit(120s)
  tab = open_drive_d(with_losses(each(0, 10), 10))
  expect not pulse_warnings(tab).any(words => words.contains(caution))
}

test "eleven of either don't, and both stages give the count" {
  set_time_limit(120s)
  (dropouts, repeats, count) = each(
    (11, 0, "11 dropouts"),
    (0, 11, "11 pulses that repeat the time before them"),
    (1, 12, "1 dropout and 12 pulses that repeat the time before them"),
  )
  tab = open_drive_d(with_losses(dropouts, repeats))
  expect pulse_warnings(tab).all(words => words.contains(caution))
  for stage in ["pulses", "curve"] {
    go_to(tab, stage)
    expect warnings(tab) == ["{caution}. It has {count}. Check the sensor, or log finer times."]
  }
}

// The margin at the top of a run is about 200 rpm.
test "with any wheel and any clock, the curve reaches the top or its stage says why it may not" {
  set_time_limit(300s)
  (teeth, missing) = each((2, 0), (6, 0), (12, 1), (24, 0), (36, 1), (60, 2))
  wheel = Wheel { teeth, missing, tick: each(50, 200, 500, 2000) }
  tab = open_wheel(wheel, Drive { legs: [(3.0, idle), (10.0, 5500.0), (4.0, idle)] })
  go_to(tab, "curve")
  if warnings(tab).any(warning => warning.contains(caution)) { return }
  top_band = exported(tab, "Export CSV").lines().last()?.cut(',').0.to_int() else 0
  expect top_band >= 5200 and status(tab, "curve") == "Boom at 1,825 rpm"
}
