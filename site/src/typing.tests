// Typing in a log drops the work that went with it, so it has to be possible to undo.
import test_tabs { BrowserTab }
import ./drives { drive_d }
import ./project { LogKind }
import ./rig { go_to, open_drive_d, status }

with test_tabs

// Types in a log, a key at a time.
fn type_on(tab: BrowserTab, kind: LogKind, keys: Str) {
  go_to(tab, "logs")
  tab.focus(kind.title)
  for key in keys.chars {
    tab.press(match key {
      '\n' => "enter"
      ' ' => "space"
      else => "{key}"
    })
  }
}

test "a line that's typed in a log can be undone, with the offset and the choice of runs" {
  set_time_limit(120s)
  kind = each(LogKind.all)
  tab = open_drive_d(drive_d().pulses())
  go_to(tab, "runs")
  tab.click("Average run 2")
  go_to(tab, "logs")
  log = tab.value(kind.title)
  type_on(tab, kind, "\n# third gear")
  expect tab.value(kind.title) == "{log}\n# third gear"
  expect status(tab, "clocks").ends_with("estimated")

  tab.click("Undo")
  expect tab.value(kind.title) == log
  expect status(tab, "clocks") == "2.50 s, set by hand" and status(tab, "runs") == "2 of 3 accepted"
}
