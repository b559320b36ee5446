// A change in level only says what a fix did if both curves are of the same microphones.
import test_tabs { BrowserTab, wait }
import ./drive_m { cells_n, enter_drive, noise_m, noise_with, open_m }
import ./keeping { at_2350, keep_shown, verdict }
import ./rig { exported, picture_words, warnings }

with test_tabs

fn expect_unlike(tab: BrowserTab, before: Str, now: Str) {
  warning = "This isn't like for like, since the microphones differ. Before: {before}. Now: {now}."
  picture = picture_words(tab)
  expect verdict(tab) == "" and not picture.contains("boomed before")
  expect warnings(tab).has(warning) and picture.contains(warning)
}

fn expect_alike(tab: BrowserTab, finding: Str) {
  picture = picture_words(tab)
  expect verdict(tab) == finding and picture.contains(finding)
  expect not tab.screen().contains("like for like") and not picture.contains("like for like")
}

test "a kept microphone isn't judged against the cabin average, but is against a log's only one" {
  set_time_limit(120s)
  tab = open_m()
  keep_shown(tab, "Rear")
  tab.click("New drive")
  enter_drive(tab, noise_m())
  expect_unlike(tab, "Rear", "Driver, Front and Rear")
  expect exported(tab, "Export CSV").contains(",2350,82.75,71.24,73.24,87.24,87.24,-4.50\r")
  tab.type("Show", "Rear")
  expect_alike(tab, at_2350("the same"))
  enter_drive(tab, noise_with("time,Rear", it => cells_n(it)[2..]))
  expect_alike(tab, at_2350("8.0 dB quieter"))
}

test "a kept cabin average is only judged against one of the same microphones, in any order" {
  set_time_limit(120s)
  tab = open_m()
  keep_shown(tab, "Cabin average")
  tab.click("Rear")
  expect_unlike(tab, "Driver, Front and Rear", "Driver and Front")
  wait(1s)
  tab.reload()
  expect_unlike(tab, "Driver, Front and Rear", "Driver and Front")
  tab.click("Rear")
  expect_alike(tab, at_2350("the same"))
  enter_drive(tab, noise_with("time,Rear,Driver,Front", it => cells_n(it)[2..] + it.cells[..2]))
  expect_alike(tab, at_2350("6.8 dB quieter"))
}
