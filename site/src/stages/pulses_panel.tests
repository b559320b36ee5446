import test_tabs { BrowserTab, css }
import ../helpers/charts { read_path, read_strip }
import ../helpers/page { go_to, headline, open_with, warnings }
import ../helpers/rig { rig_noise, rig_pulses }

with test_tabs

// A pulse every 10 ms for 2 s, with two missed before 0.52 s, a stray at 1.003 s, and a dropout
// from 1.4 to 1.6 s.
fn open_faulty() -> BrowserTab {
  heard =
    List.filled_by(201, i => i * 10).filter(it => it is not 500 | 510 and not (1400 < it < 1600))
  tab = open_with(
    "",
    (heard + [1003]).sorted().map(it => (F64(it) / 1000.0).to_fixed(3)).join("\n"),
  )
  go_to(tab, "pulses")
  tab
}

// Where the close-up has pulses of one kind, in whole milliseconds.
fn close_up(tab: BrowserTab, mark: Str) -> List<F64> {
  read_path(tab, "The repair close up", mark).map(pulse => pulse[0].x.round())
}

test "each repair is counted, listed and shown close up" {
  set_time_limit(120s)
  tab = open_faulty()
  expect headline(tab) == "2 missed pulses restored, 1 double removed, 1 dropout left open"
  expect tab.texts(css(".repairs td")) == [
    "0.520",
    "Missed",
    "2 restored",
    "1.003",
    "Doubled",
    "Removed",
    "1.600",
    "Dropout",
    "0.20 s left unknown",
  ]

  expect close_up(tab, ".restored") == [-20.0, -10.0] and close_up(tab, ".removed") == []
  tab.click("1.003")
  expect close_up(tab, ".restored") == [] and close_up(tab, ".removed") == [0.0]
  expect close_up(tab, ".before").size == 12 and close_up(tab, ".kept").size == 11
  expect read_path(tab, "Pulse rate against time", ".cursor")[0][0].x.is_near(1.003, 0.002)
  tab.click("1.600")
  (from, to) = read_strip(tab, "The repair close up", ".unknown")
  expect from.is_near(-200.0, 0.5) and to.is_near(0.0, 0.5)

  mended = read_path(tab, "Pulse rate against time", ".speed")
  expect mended.size == 2 and mended.all(line => line.all(dot => dot.y.is_near(100.0, 0.2)))
  expect read_path(tab, "Pulse rate against time", ".logged")[0].count(dot => dot.y < 50.0) == 2
}

test "a clean log has nothing to list" {
  tab = open_with(rig_noise(), rig_pulses())
  go_to(tab, "pulses")
  expect headline(tab) == "No pulse needed mending" and warnings(tab).is_empty()
  expect tab.count(css(".repairs")) == 0
}

test "a log that needs a lot of mending is questioned" {
  set_time_limit(120s)
  tab = open_with("", List.filled_by(60, i => "{i * 5 / 4}").join("\n"))
  go_to(tab, "pulses")
  expect headline(tab) == "14 missed pulses restored" and warnings(tab).size == 1
}
