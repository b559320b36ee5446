import test_tabs { BrowserTab, css, open_tab }
import ./helpers/page { explained, exported, go_to, headline, old_boom, open_with, warnings }
import ./helpers/rig { choppy_pulses, open_curve, rig_noise, rig_pulses }
import ./project { LogKind }

with test_tabs

test "the page opens on the example's curve, and says that it's an example" {
  tab = open_tab("/")
  expect headline(tab) == "The cabin booms at 3,425 rpm"
  expect tab.has_text(css(".masthead"), "This is a made-up example drive.")
}

test "README.md's example runs as shown" {
  set_time_limit(120s)
  tab = open_tab("/")
  expect headline(tab) == "The cabin booms at 3,425 rpm"
  expect explained(tab).starts_with(
    "The average of 5 runs reaches 81.0 dB there, and stands 7.1 dB above its surroundings."
  )
  go_to(tab, "logs")
  expect tab.value("Noise log")
    .starts_with("# A made-up example\ntime_s,level_dB\n0.00,57.6\n0.05,57.2\n0.10,57.5\n")
  expect tab.value("Pulse log")
    .starts_with("# A made-up example\npulse_time_s\n0.00001\n0.03337\n0.06667\n")
  go_to(tab, "pulses")
  expect headline(tab) == "17 missed pulses restored, 12 doubles removed, 1 dropout left open"
  go_to(tab, "runs")
  verdicts = tab.texts(css(".runs .status"))
  expect headline(tab) == "Averaging 5 of 7 runs"
  expect verdicts[2] == "Hesitates on the way up" and verdicts[5] == "87% faster than the median"
  expect exported(tab, "Export CSV").contains("\n3400,3450,3425,81.03,")
  tab.click("Keep as before")
  tab.click("Average run 1")
  expect old_boom(tab) == "At 3,425 rpm, where it boomed before, it's now 0.1 dB louder."
}

test "each stage says what it has found" {
  expect open_curve().texts(css(".stage small")) == [
    "Both read",
    "0 faults found",
    "Up to 2,981 rpm",
    "-5.00 s, set by hand",
    "2 of 3 accepted",
    "Boom at 2,100 rpm",
  ]
}

test "the example makes way for the engineer's own logs" {
  tab = open_tab("/")
  tab.click("Use my own logs")
  expect tab.value("Noise log") == ""
    and tab.value("Pulse log") == ""
    and not tab.is_visible("Undo")
  expect tab.texts(css(".stage small")) == ["Both needed"] + List.filled(5, Text("Waiting"))
  tab.click("Load the example")
  expect headline(tab) == "The cabin booms at 3,425 rpm"
}

test "one log of her own beside one of the example's is pointed out" {
  tab = open_tab("/")
  go_to(tab, "logs")
  tab.paste("Noise log", rig_noise())
  go_to(tab, "curve")
  expect warnings(tab)[0]
    == "The pulse log is still the made-up example's, so the results mean nothing yet."
}

test "losing her logs can be undone, with her offset and her choices" {
  set_time_limit(120s)
  tab = open_curve()
  tab.click("Average run 1")
  tab.click(each("New drive", "Load the example"))
  expect not tab.is_visible("Boom at 2,100 rpm")
  tab.click("Undo")
  go_to(tab, "curve")
  expect tab.has_text(css(".finding"), "The average of 1 run reaches 86.0 dB")
}

test "Undo is still on offer if she tries to get her logs back by Use my own logs" {
  tab = open_curve()
  tab.click("Load the example")
  tab.click("Use my own logs")
  tab.click("Undo")
  expect tab.is_visible("Boom at 2,100 rpm")
}

test "clearing one log can be undone" {
  tab = open_curve()
  go_to(tab, "logs")
  tab.click("Clear pulse log")
  tab.click("Undo")
  expect tab.is_visible("Boom at 2,100 rpm")
}

// Each control that throws away a log of her own, or the offset and the choices that go with it.
type Loss = new_drive | example | clear | paste | open | unit

fn lose(tab: BrowserTab, loss: Loss, kind: LogKind) {
  box = ".log-{kind.name}"
  match loss {
    :new_drive => tab.click("New drive")
    :example => tab.click("Load the example")
    :clear => tab.click("Clear {kind.title.lower_ascii()}")
    :paste => tab.paste(kind.title, "1\n2")
    :open => {
      tab.add_file("other.csv", "text/csv", "1\n2")
      tab.type(css("{box} input[type=file]"), "other.csv")
    }
    :unit => tab.type(css("{box} select"), "milliseconds")
  }
}

test "however she loses her work, Undo brings all of it back" {
  set_time_limit(180s)
  (loss, kind) = (each(Loss.all), each(LogKind.all))
  tab = open_curve()
  tab.click("Average run 1")
  findings = tab.texts(css(".stage small"))
  go_to(tab, "logs")
  lose(tab, loss, kind)
  expect tab.texts(css(".stage small")) != findings

  // Going between the example and an empty page loses nothing more, so the offer stands.
  if loss is :new_drive { tab.click("Load the example") }
  if loss is :new_drive | :example { tab.click("Use my own logs") }
  tab.click("Undo")
  expect tab.texts(css(".stage small")) == findings
}

test "every stage fits a phone" {
  set_time_limit(180s)
  tab = open_tab("/")
  tab.resize(360, 740)
  for stage in session.Stage.all {
    go_to(tab, stage.name)
    expect not tab.overflows_horizontally(css("html"))
  }

  for x in [130.0, 140.0] {
    tab.point_at(css(".pointable"), x, 100.0)
    box = tab.bounding_box(css(".readout div"))
    expect box.x >= 0.0 and box.x + box.width <= 360.0
  }
}

test "Undo is withdrawn once a new log has been pasted" {
  tab = open_curve()
  tab.click("New drive")
  expect tab.is_visible("Undo")
  tab.paste("Noise log", "1,70\n2,71")
  expect not tab.is_visible("Undo")
}

test "every stage copes with logs that are tiny, flat or far apart" {
  set_time_limit(180s)
  noise = each("5,70\n5,70", "-4000000000,-200\n4000000000,200")
  pulses = each("1\n1", "0\n1\n2\n3", "-4000000000\n0\n4000000000")
  tab = open_with(noise, pulses)
  for stage in session.Stage.all {
    go_to(tab, stage.name)
    expect headline(tab) != ""
  }
}

test "any slider can be moved to either end and back, whatever that leaves to show" {
  set_time_limit(180s)
  brief = rig_pulses().lines()[..50].join("\n")
  tab = open_with(rig_noise(), each(rig_pulses(), choppy_pulses(), brief))
  for stage in session.Stage.all {
    go_to(tab, stage.name)
    for slider in tab.texts(css(".slider > span")) {
      (usual, findings) = (tab.value(slider), tab.texts(css(".stage small")))
      for end in ["min", "max"] {
        tab.type(slider, tab.attribute(slider, end) else panic("a slider has two ends"))
        tab.type(slider, usual)
        expect tab.texts(css(".stage small")) == findings
      }
    }
  }
}

test "clicking about at random breaks nothing" {
  set_time_limit(300s)
  tab = open_curve()
  tab.run_random_steps(60)
}
