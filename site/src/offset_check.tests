// The logs can't always settle the clock offset, so the engineer has to check the estimate.
import test_tabs { BrowserTab }
import ./drives { booming, drive_d, noise_text, pulse_text }
import ./pipeline/units { seconds }
import ./rig { enter, exported, go_to, headline, open_with, status, warnings }

with test_tabs

const unchecked = "The clock offset hasn't been checked"

// Whether the Curve stage warns of the offset, and whether its picture does.
fn owns_up(tab: BrowserTab) -> (Bool, Bool) {
  go_to(tab, "curve")
  (tab.screen().contains(unchecked), exported(tab, "Save picture").contains("not checked"))
}

test "a boom that rests on a wrong estimate comes with a warning, until the offset is set" {
  set_time_limit(120s)
  climbs = drive_d()
    .noise(2.5, booming)
    .filter(row => (drive_d().state_at(seconds(row.time) + 2.5)?.rpm_per_second else 0.0) > 0.0)
  tab = open_with(noise_text(climbs), pulse_text(drive_d().pulses()))
  expect status(tab, "clocks") == "1.19 s, estimated"
  expect owns_up(tab) == (true, true)
  expect headline(tab) == "The cabin booms at 1,225 rpm"
  expect warnings(tab)[0].contains("up to 45 rpm")

  tab.click("Check the clocks")
  enter(tab, "Add to noise times, s", "2.5")
  expect owns_up(tab) == (false, false) and status(tab, "clocks") == "2.50 s, set by hand"
  expect headline(tab) == "The cabin booms at 1,825 rpm"

  go_to(tab, "clocks")
  tab.click("Use the estimate, 1.19 s")
  expect owns_up(tab) == (true, true)
}
