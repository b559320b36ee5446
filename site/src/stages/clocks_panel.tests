import test_tabs { BrowserTab, css, open_tab }
import ../helpers/charts { read_path, read_strip }
import ../helpers/page { enter, go_to, headline, offset_field, open_with, warnings }
import ../helpers/rig { open_rig, rig_pulses, speed_as_noise }

with test_tabs

// When the chart first shows the rig's 120 dB, which is at 12.025 s if the clocks agree.
fn first_lift_off(tab: BrowserTab) -> F64 {
  line = read_path(tab, "Sound level against time", ".sound")[0]
  line.first_where(dot => dot.y > 119.0)?.x else panic("the engine slows down")
}

test "the example's offset is estimated, and can be overruled and brought back" {
  tab = open_tab("/")
  go_to(tab, "clocks")
  expect headline(tab) == "The sound meter's clock is 3.22 s behind the tachometer's"
  expect warnings(tab).is_empty()
  tab.click("0.05 s later")
  expect tab.value(offset_field) == "3.27"
  enter(tab, offset_field, "-1.5")
  tab.click("0.05 s earlier")
  expect headline(tab) == "The sound meter's clock is 1.55 s ahead of the tachometer's"
  enter(tab, offset_field, "soon")
  tab.click("Use the estimate, 3.22 s")
  expect tab.value(offset_field) == "3.22"
}

test "an offset that no two logs could have is refused, and the one before it stays" {
  tab = open_rig()
  enter(tab, offset_field, each("1e30", "-1e30", "9e12", "8000000000.01"))
  expect tab.screen().contains("{offset_field}: This isn't valid.")
  expect headline(tab) == "The sound meter's clock is 5.00 s ahead of the tachometer's"
  expect tab.is_visible("2 of 3 accepted")
}

test "the largest offset is accepted, and a nudge can't pass it" {
  (typed, outward, inward, nudged) = each(
    ("8000000000", "0.05 s later", "0.05 s earlier", "7999999999.95"),
    ("-8000000000", "0.05 s earlier", "0.05 s later", "-7999999999.95"),
  )
  tab = open_rig()
  enter(tab, offset_field, typed)
  tab.click(outward)
  expect tab.is_visible("{typed}.00 s, set by hand")
  tab.click(inward)
  expect tab.value(offset_field) == nudged
}

test "the sound is drawn at its time plus the offset" {
  set_time_limit(120s)
  tab = open_rig()
  expect first_lift_off(tab).is_near(12.025, 0.02)
  expect tab.texts(css("dd"))[1] == "up to 50 rpm"
  enter(tab, offset_field, "-4")
  tab.type("Show", "1")
  expect first_lift_off(tab).is_near(13.025, 0.01)
  expect read_path(tab, "Engine speed against time", ".speed")[0].all(dot => 7.0 < dot.x < 17.0)
}

test "each shaded strip has the moment in it when the rig's throttle really moved" {
  set_time_limit(120s)
  tab = open_rig()
  for (mark, truth) in [
    ("start='1'", 2.0), ("end='1'", 12.0), ("start='3'", 29.0), ("end='3'", 33.0),
  ] {
    (from, to) = read_strip(tab, "Sound level against time", "[data-{mark}]")
    expect from < truth < to and to - from < 0.32
  }
}

test "a drag moves the sound as far as the pointer, unless Escape ends it" {
  set_time_limit(120s)
  tab = open_rig()
  tab.type("Show", "1")
  chart = css(".draggable")
  second = tab.bounding_box(chart).width / 6.0
  for is_canceled in [true, false] {
    tab.point_at(chart, 100.0, 50.0)
    tab.pointer_down()
    tab.point_at(chart, 100.0 + second, 60.0)
    expect first_lift_off(tab).is_near(13.025, 0.02)
    if is_canceled { tab.press("escape") }
    tab.pointer_up()
    expect tab.value(offset_field) == if is_canceled { "-5" } else { "-4" }
  }
}

test "a touch that the browser takes over leaves the offset as it was" {
  set_time_limit(120s)
  tab = open_rig()
  tab.finger_down(css(".draggable"), 100.0, 50.0)
  tab.finger_move(css(".draggable"), 200.0, 50.0)
  expect first_lift_off(tab) > 13.0
  tab.cancel_touch()
  expect tab.value(offset_field) == "-5" and first_lift_off(tab).is_near(12.025, 0.02)
}

test "the engine explains all of a level that follows it, but only at the right offset" {
  tab = open_with(speed_as_noise(), rig_pulses())
  go_to(tab, "clocks")
  tab.click("They share a clock")
  expect tab.texts(css("dd"))[0] == "100%"
  enter(tab, offset_field, "100")
  expect tab.texts(css("dd"))[0] == "0%"
}

test "an offset isn't carried over to another log" {
  tab = open_rig()
  go_to(tab, "logs")
  tab.paste("Noise log", "1,70\n2,70\n3,70")
  expect tab.is_visible("The log has changed, so the clock offset is estimated again.")
  go_to(tab, "clocks")
  expect headline(tab) == "The two clocks are taken to agree" and warnings(tab).size == 1
  tab.click("They share a clock")
  expect warnings(tab).is_empty() and tab.is_visible("0.00 s, set by hand")
}

test "without a noise log there's nothing to align" {
  tab = open_with("", rig_pulses())
  go_to(tab, "clocks")
  expect headline(tab) == "There's no sound yet"
}
