// Typing in a log drops the work that went with it, so it has to be possible to undo.
import test_tabs { BrowserTab, css, open_tab, wait }
import ./helpers/drives { drive_d, open_drive_d }
import ./helpers/page { enter, enter_offset, go_to, open_with, status, type_on }
import ./helpers/rig { rig_pulses, speed_as_noise }
import ./project { LogKind }

with test_tabs

test "a line that's typed in a log can be undone, with the offset and the choice of runs" {
  set_time_limit(120s)
  kind = each(LogKind.all)
  tab = open_drive_d(drive_d().pulses())
  go_to(tab, "runs")
  tab.click("Average run 2")
  go_to(tab, "logs")
  log = tab.value(kind.title)
  type_on(tab, kind, "\n# third gear")
  expect tab.value(kind.title) == "{log}\n# third gear"
  expect status(tab, "clocks").ends_with("estimated")

  tab.click("Undo")
  expect tab.value(kind.title) == log
  expect status(tab, "clocks") == "2.50 s, set by hand" and status(tab, "runs") == "2 of 3 accepted"
}

// The two logs, and what each stage has made of them.
fn everything(tab: BrowserTab) -> List<Text> {
  go_to(tab, "logs")
  LogKind.all.map(kind => tab.value(kind.title)) + tab.texts(css(".stage small"))
}

fn open_with_work(clocks_button: Str, has_choice: Bool) -> BrowserTab {
  tab = open_with(speed_as_noise(), rig_pulses())
  go_to(tab, "clocks")
  if clocks_button != "" { tab.click(clocks_button) }
  go_to(tab, "runs")
  if has_choice { tab.click("Average run 1") }
  tab
}

test "whatever work typing drops, and in whichever logs, Undo brings all of it back" {
  set_time_limit(300s)
  tab = open_with_work(each("", "They share a clock", "The clocks line up"), each(false, true))
  kinds = [each(LogKind.all), each(LogKind.all)]
  var before_loss: List<Text>? = none
  for kind in kinds {
    before = everything(tab)

    // A blank line changes no result, unless work is dropped with it.
    type_on(tab, kind, "\n\n")
    if before_loss is none and everything(tab)[2..] != before[2..] { before_loss = before }
    expect tab.is_visible("Undo") == (before_loss is not none)
    wait(4s)
  }

  expected = before_loss else return
  tab.click("Undo")
  expect everything(tab) == expected and not tab.is_visible("Undo")
}

test "the offer lasts ten seconds from the keystroke that dropped her work, as she types on" {
  tab = open_with_work("They share a clock", false)
  for _ in 0..3 {
    type_on(tab, :pulses, "#")
    wait(3s)
  }

  wait(900ms)
  expect tab.is_visible("Undo")
  wait(1s)
  expect not tab.is_visible("Undo")
}

test "Undo keeps later settings, and brings back no check for other pulses per turn" {
  (per_turn, origin) = each(("2", "checked"), ("1", "estimated"))
  tab = open_with_work("The clocks line up", false)
  type_on(tab, :noise, "\n")
  enter(tab, "Pulses per turn", per_turn)
  go_to(tab, "speed")
  tab.type("Smoothing", "400")
  tab.click("Undo")
  expect status(tab, "clocks").ends_with(origin)
  expect tab.value("Pulses per turn") == per_turn and tab.value("Smoothing") == "400"
}

test "if typing drops a newer offset, that's the one that comes back" {
  tab = open_with_work("They share a clock", false)
  type_on(tab, :noise, "\n")
  enter_offset(tab, "0.25")
  before = everything(tab)
  type_on(tab, :pulses, "\n")
  tab.click("Undo")
  expect everything(tab) == before and status(tab, "clocks") == "0.25 s, set by hand"
}

test "a log that's pasted after typing has the only Undo" {
  tab = open_with_work("They share a clock", false)
  type_on(tab, :noise, "\n")
  before = everything(tab)
  tab.paste("Pulse log", "1\n2")
  tab.click("Undo")
  expect everything(tab) == before and not tab.is_visible("Undo")
}

test "typing in the example offers its check back" {
  tab = open_tab("/")
  type_on(tab, :noise, "\n")
  expect tab.is_visible("The log has changed, so the clock offset needs checking again.")
  tab.click("Undo")
  expect status(tab, "clocks") == "3.22 s, checked"
}
