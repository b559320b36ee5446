// An offset that's "set by hand" ends the warning and lets a curve be kept, so it has to be one
// that she meant to set.
import random
import test_tabs { BrowserTab, css, open_blank_tab }
import ./helpers/drives { booming, drive_d, noise_text, pulse_text }
import ./helpers/page { enter, go_to, offset_field, open_with, set_offset, status, warnings }

with test_tabs

const chart = css(".draggable")

// Opens the Clocks stage, with no offset set.
fn open_runs(count: Size) -> BrowserTab {
  drive = drive_d(runs: count)
  tab = open_with(noise_text(drive.noise(2.5, booming)), pulse_text(drive.pulses()))
  go_to(tab, "clocks")
  tab
}

// Presses on the lower chart, goes to each of these many pixels sideways, and lets go.
fn press(tab: BrowserTab, path: [F64], is_finger: Bool = false) {
  if is_finger {
    tab.finger_down(chart, 100.0, 50.0)
    for x in path { tab.finger_move(chart, 100.0 + x, 50.0) }
    tab.finger_up()
  } else {
    tab.point_at(chart, 100.0, 50.0)
    tab.pointer_down()
    for x in path { tab.point_at(chart, 100.0 + x, 50.0) }
    tab.pointer_up()
  }
}

fn expect_unchecked(tab: BrowserTab) {
  expect status(tab, "clocks") == "2.43 s, estimated"
  go_to(tab, "curve")
  expect warnings(tab)[0].starts_with("The clock offset hasn't been checked")
  expect tab.is_disabled("Keep as before")
  go_to(tab, "clocks")
}

test "on 30 runs, a click that slips leaves the offset, and a drag moves it" {
  set_time_limit(180s)
  is_finger = each(false, true)
  tab = open_runs(30)
  set_offset(tab)
  go_to(tab, "clocks")
  for slip in [1.0, 4.0, -4.0] {
    press(tab, [slip], is_finger)
    expect status(tab, "clocks") == "2.50 s, set by hand"
    expect status(tab, "curve") == "Boom at 1,825 rpm"
  }

  // The chart spans the 483 s of the drive.
  press(tab, [40.0], is_finger)
  moved = 40.0 / tab.bounding_box(chart).width * 483.0
  expect (tab.value(offset_field).to_float() else 0.0).is_near(2.5 + moved, 0.05)
}

test "a slip, or tabbing through the field, leaves an estimate unchecked" {
  set_time_limit(120s)
  tab = open_runs(3)
  for slip in [1.0, 4.0] { press(tab, [slip]) }
  expect_unchecked(tab)
  tab.press_in(offset_field, "tab")
  expect_unchecked(tab)
}

test "typing the estimate's own figure and pressing Enter sets it by hand" {
  tab = open_runs(3)
  enter(tab, offset_field, each(tab.value(offset_field), "2.430"))
  expect status(tab, "clocks") == "2.43 s, set by hand"
  go_to(tab, "curve")
  expect warnings(tab).is_empty() and not tab.is_disabled("Keep as before")
}

test "listening for Enter loses none of the keys before it" {
  figure = each("2.43", "-1.25")
  tab = open_runs(3)
  tab.press_in(offset_field, "end")
  for _ in 0..4 { tab.press("backspace") }
  for key in figure.chars { tab.press("{key}") }
  expect tab.value(offset_field) == figure and status(tab, "clocks") == "2.43 s, estimated"
  tab.press("enter")
  expect status(tab, "clocks") == "{figure} s, set by hand"
}

test "the figure of an estimate that she has checked can be typed too, in any language" {
  tab = open_blank_tab()
  tab.set_language(each("de", "ar-EG"))
  tab.visit("/")
  go_to(tab, "clocks")
  enter(tab, offset_field, tab.value(offset_field))
  expect status(tab, "clocks") == "3.22 s, set by hand"
}

type Gesture = press | retype | type_another | type_nonsense | pass_through

test "whatever her hand does, the offset is set by hand just by a real drag or an entry" {
  set_time_limit(240s)
  var rng = random.new(each(0..3))
  tab = open_runs(3)
  pixel = 51.0 / tab.bounding_box(chart).width
  for gesture in Gesture.all + [Gesture.press].repeat(8) {
    tab.click("Use the estimate, 2.43 s")
    if rng.chance(0.3) { tab.click("The clocks line up") }
    earlier = status(tab, "clocks")

    // It's none if the gesture must change nothing.
    var expected: F64? = none
    match gesture {
      :press => {
        path = rng.sample([-30.0, -5.0, -4.0, -1.0, 2.0, 4.0, 5.0], 2)
        press(tab, path)
        if path.any(x => x.abs() >= 5.0) { expected = 2.43 + path[1] * pixel }
      }
      :retype | :type_another => {
        figure = if gesture is :retype { 2.43 } else { F64(rng.below(500)) / 100.0 }
        tab.type(offset_field, "{figure}")
        tab.press(["enter", "shift+enter"][rng.below(2)])
        expected = figure
      }
      :type_nonsense => enter(tab, offset_field, ["soon", "", "9e12"][rng.below(3)])
      :pass_through => {
        tab.click(offset_field)
        for key in ["left", "end", "enter", "tab"] { tab.press(key) }
      }
    }

    if expected is some(offset) {
      expect status(tab, "clocks").ends_with("set by hand")
      expect (tab.value(offset_field).to_float() else 0.0).is_near(offset, 0.015)
    } else {
      expect status(tab, "clocks") == earlier
    }
  }
}
