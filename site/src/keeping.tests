// Keeping and forgetting a curve, on drives M and N.
import test_tabs { BrowserTab, css, open_tab, wait }
import ./helpers/drive_m {
  at_2350, eight_levels, eight_seats, enter_drive, noise_m, noise_n, noise_with, noise_with_rear,
  open_m, pulses_m,
}
import ./helpers/drives { drive_d, pulse_text }
import ./helpers/page {
  go_to, headline, keep_shown, old_boom, open_with, set_offset, status, type_on, warnings,
}

with test_tabs

fn hints(tab: BrowserTab) -> List<Text> { tab.texts(css(".keeping small")) }

fn kept_hint(tab: BrowserTab) -> Text { hints(tab)[1..].join("") }

test "the stage says how much quieter or louder the old boom is" {
  set_time_limit(120s)
  (first, second, finding) =
    each((noise_m(), noise_n(), "8.0 dB quieter"), (noise_n(), noise_m(), "8.0 dB louder"))
  tab = open_m(first)
  keep_shown(tab, "Rear")
  expect old_boom(tab) == at_2350("the same") and not tab.is_visible("Undo")
  tab.click("New drive")
  enter_drive(tab, second)
  tab.type("Show", "Rear")
  expect old_boom(tab) == at_2350(finding)
}

test "the old boom goes by the current Least peak and Band width, and may now be in a gap" {
  set_time_limit(120s)
  tab = open_m()
  keep_shown(tab, "Cabin average")
  tab.type("Least peak", "9")
  expect old_boom(tab) == at_2350("the same")
  tab.type("Least peak", "9.5")
  expect old_boom(tab) == ""
  tab.type("Least peak", "2")
  tab.type("Band width", "200")
  expect old_boom(tab) == "At 2,300 rpm, where it boomed before, it's now the same."
  enter_drive(tab, noise_with_rear(it => if 2190.0 < it.rpm < 2410.0 { "" } else { none }))
  expect old_boom(tab)
    == "At 2,300 rpm, where it boomed before, there are now no samples to compare."
}

test "a kept cabin average is of the microphones and runs that were ticked" {
  tab = open_m()
  for box in ["Rear", "Average run 2"] { tab.click(box) }
  tab.click("Keep as before")
  tab.click("Average run 2")
  expect old_boom(tab) == "At 4,150 rpm, where it boomed before, it's now 1.2 dB louder."
}

test "the example can be kept, and is then said to be made up" {
  tab = open_tab("/")
  expect old_boom(tab) == "" and not tab.is_visible("Forget before")
  tab.click("Keep as before")
  expect headline(tab) == "The cabin booms at 3,425 rpm"
  expect old_boom(tab) == "At 3,425 rpm, where it boomed before, it's now the same."
  tab.click("Use my own logs")
  go_to(tab, "curve")
  expect tab.is_disabled("Keep as before")
    and hints(tab)
      == ["There's no curve to keep yet.", "“Before” is kept. It's from the made-up example."]
  tab.click("Forget before")
  expect kept_hint(tab) == ""
}

test "Keep as before is off until the offset is checked, and leaves it checked" {
  tab = open_with(noise_m(), pulses_m())
  go_to(tab, "curve")
  expect tab.is_disabled("Keep as before") and hints(tab)[0].starts_with("Check the clock offset")
  go_to(tab, "clocks")
  tab.click("The clocks line up")
  offset = status(tab, "clocks")
  go_to(tab, "curve")
  tab.click("Keep as before")
  expect kept_hint(tab) == "“Before, cabin average” is kept."
  expect status(tab, "clocks") == offset and offset.ends_with(", checked")
}

test "Keep as before is off while there's no curve, or no cabin average" {
  tab = open_m(noise_with_rear(_ => ""))
  expect tab.is_disabled("Keep as before")
    and hints(tab) == ["There's no cabin average to keep yet."]
  tab.click("Rear")
  expect not tab.is_disabled("Keep as before")
  for run in 1..=3 { tab.click("Average run {run}") }
  expect tab.is_disabled("Keep as before") and hints(tab) == ["There's no curve to keep yet."]
}

test "replacing or forgetting it offers Undo, until another is kept" {
  tab = open_m()
  keep_shown(tab, "Front")
  tab.type("Show", "Rear")
  expect old_boom(tab) == ""
  tab.double_click("Keep as before")
  expect kept_hint(tab) == "“Before, Rear” is kept."
  tab.click("Undo")
  expect kept_hint(tab) == "“Before, Front” is kept."
  tab.click("Forget before")
  expect kept_hint(tab) == "" and tab.is_focused("Keep as before")
  tab.click("Undo")
  tab.reload()
  expect kept_hint(tab) == "“Before, Front” is kept."
  tab.click("Forget before")
  tab.click("Keep as before")
  expect not tab.is_visible("Undo")
  tab.click("Forget before")
  tab.reload()
  expect kept_hint(tab) == ""
}

test "an Undo of the logs leaves the kept curve, and an Undo of that leaves the logs" {
  set_time_limit(180s)
  tab = open_m(noise_n())
  keep_shown(tab, "Front")
  go_to(tab, "logs")
  notice = each("The noise log was changed.", "You typed in the noise log.")
  if notice.contains("typed") {
    type_on(tab, :noise, "\n")
  } else {
    tab.paste("Noise log", noise_m())
  }

  set_offset(tab, "2.501")
  keep_shown(tab, "Driver")
  expect tab.count("Undo") == 2
  place = tab.texts(css("[data-kind]")).find_where(it => it.contains(notice)) else panic("it shows")
  tab.click(css("[data-kind]:nth-child({place + 1}) button", text: "Undo"))
  expect kept_hint(tab) == "“Before, Driver” is kept."
  expect headline(tab) == "No boom stands out at Front"
  tab.click("Average run 2")
  findings = tab.texts(css(".stage small"))
  tab.click("Undo")
  expect kept_hint(tab) == "“Before, Front” is kept." and tab.texts(css(".stage small")) == findings
}

test "it outlasts the example and a reload, and stays in its own tab" {
  set_time_limit(120s)
  tab = open_m()
  keep_shown(tab, "Rear")
  tab.click("Load the example")
  wait(1s)
  tab.reload()
  tab.type("Band width", "100")
  expect old_boom(tab).starts_with("At 2,350 rpm, where it boomed before")
  expect kept_hint(tab) == "“Before, Rear” is kept." and kept_hint(open_tab("/")) == ""
}

test "one that can't be stored still works, and is stored once there's room" {
  set_time_limit(120s)
  tab = open_m()
  keep_shown(tab, "Front")
  wait(1s)
  tab.set_storage_full(true)
  keep_shown(tab, "Rear")
  expect old_boom(tab) == at_2350("the same")
    and warnings(tab)
      == ["The browser can't store the curve that's kept as before, so a reload will lose it."]

  // The one that it replaced mustn't come back in its place.
  expect tab.stored(:session, "before") is none
  tab.set_storage_full(false)
  tab.click("New drive")
  wait(1s)
  expect warnings(tab).is_empty()
  tab.reload()
  expect kept_hint(tab) == "“Before, Rear” is kept."
}

test "a saved one that's damaged is dropped, and the drive still opens" {
  tab = open_m()
  wait(1s)
  tab.store(:session, "before", "\{")
  tab.reload()
  expect headline(tab) == "The cabin booms at 2,350 rpm, at Rear" and kept_hint(tab) == ""
}

// Chromium has room for the logs or their cabin average, but not for both.
test "with 75 runs of eight microphones, whichever was stored first outlasts a reload" {
  set_time_limit(400s)
  drive = drive_d(runs: 75)
  (noise, pulses) = (noise_with(eight_seats, eight_levels, drive, 50.0), pulse_text(drive.pulses()))
  tab = open_with(noise, pulses)
  set_offset(tab)
  tab.type("Band width", "100")
  wait(1s)
  tab.click("Keep as before")
  wait(1s)

  // Asking about the layout moves this test to Chromium.
  expect not tab.overflows_horizontally(css("html"))
  expect old_boom(tab) == "At 4,450 rpm, where it boomed before, it's now the same."
  expect warnings(tab)
    == ["The browser can't store the curve that's kept as before, so a reload will lose it."]
  expect tab.stored(:session, "project") is not none

  tab.click("New drive")
  wait(1s)
  tab.click("Undo")
  wait(1s)
  [warning] = warnings(tab) else panic("there's one warning")
  expect warning.starts_with("The browser can't store these logs")
    and warning.ends_with("Forget before may make room for them.")
  expect tab.stored(:session, "before") is not none

  go_to(tab, "curve")
  tab.click("Forget before")
  wait(1s)
  tab.reload()
  expect headline(tab) == "The cabin booms at 4,450 rpm, at Boot"
}
