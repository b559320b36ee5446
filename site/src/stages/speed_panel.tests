import test_tabs { css }
import ../helpers/charts { read_path }
import ../helpers/page { enter, go_to, headline, open_with, warnings }
import ../helpers/rig { choppy_pulses, rig_noise, rig_pulses }

with test_tabs

const chart = "Engine speed against time"

test "the chart has the speed that the rig was driven at" {
  set_time_limit(120s)
  tab = open_with(rig_noise(), rig_pulses())
  go_to(tab, "speed")
  [line] = read_path(tab, chart, ".speed") else panic("the line is unbroken")
  first_run = line.filter(dot => 2.5 < dot.x < 11.5)
  expect 38 <= first_run.size <= 45
  expect first_run.all(dot => dot.y.is_near(1000.0 + 200.0 * (dot.x - 2.0), 3.0))

  tab.type("Smoothing", "1000")
  expect 8 <= read_path(tab, chart, ".speed")[0].count(dot => 2.5 < dot.x < 11.5) <= 9
  expect tab.texts(css("output")) == ["1.00 s"]
}

test "the line breaks at a dropout, and an odd speed is questioned" {
  set_time_limit(120s)
  times = List.filled_by(400, index => index * 10).filter(it => not (1500 < it < 2500))
  tab = open_with("", times.map(it => (F64(it) / 1000.0).to_fixed(2)).join("\n"))
  go_to(tab, "speed")
  expect read_path(tab, chart, ".speed").size == 2
  expect headline(tab) == "The engine ran from 3,000 to 3,000 rpm" and warnings(tab).is_empty()
  enter(tab, "Pulses per turn", "20")
  expect headline(tab) == "The engine ran from 300 to 300 rpm" and warnings(tab).size == 1
}

test "with too few pulses, the stage says where to go" {
  tab = open_with(rig_noise(), "1\n2")
  go_to(tab, "speed")
  expect headline(tab) == "These pulses give no speed"
  tab.click("Go to Logs")
  tab.click("Clear pulse log")
  go_to(tab, "speed")
  expect headline(tab) == "There are no pulses yet"
}

test "smoothing that leaves no speed can be lowered again" {
  set_time_limit(120s)
  tab = open_with(rig_noise(), choppy_pulses())
  go_to(tab, "speed")
  tab.type("Smoothing", "800")
  expect headline(tab) == "These pulses give no speed"
  tab.type("Smoothing", "200")
  expect headline(tab).starts_with("The engine ran from 1,000 to")
}
