import test_tabs { css, open_tab, wait }
import ./example
import ./helpers/page { go_to, headline, status, warnings }
import ./helpers/rig { open_curve, rig_noise, rig_pulses }

with test_tabs

test "the logs, the offset, the choices and the settings all outlast a reload" {
  tab = open_curve()
  tab.click("Average run 1")
  wait(1s)
  tab.reload()
  expect headline(tab) == "The cabin booms at 2,100 rpm"
  expect tab.has_text(css(".finding"), "The average of 1 run reaches 86.0 dB")
}

test "two tabs keep two drives" {
  (own, other) = (open_curve(), open_tab("/"))
  other.type("Band width", "100")
  wait(1s)
  own.reload()
  other.reload()
  expect headline(own) == "The cabin booms at 2,100 rpm"
  expect headline(other) == "The cabin booms at 3,450 rpm"
}

test "logs that can't be kept still work, and older ones don't come back in their place" {
  tab = open_curve()
  wait(1s)
  tab.set_storage_full(true)
  go_to(tab, "logs")
  tab.paste("Noise log", "# A second take\n{rig_noise()}")
  wait(1s)
  expect warnings(tab) == [
    "The browser can't store these logs, so a reload will lose them. Everything else still works.",
  ]
  tab.reload()
  expect tab.has_text(css(".masthead"), "made-up example")
}

test "a saved project that's damaged gives way to the example" {
  tab = open_tab("/")
  wait(1s)
  tab.store(:session, key, each("\{", `{"settings":{"band_width":0}}`))
  tab.reload()
  expect headline(tab) == "The cabin booms at 3,425 rpm"
}

test "a project that was saved while the offset had no limit keeps its logs and its choices" {
  (micros, origin) = each((-5_000_000, "-5.00 s, set by hand"), (Int.max_value(), "a guess"))
  (noise, pulses) = (json.encode(rig_noise()), json.encode(rig_pulses()))
  tab = open_tab("/")
  wait(1s)
  tab.store(:session, key, """
    \{"noise": \{"text": {noise}}, "pulses": \{"text": {pulses}}, "own_offset": {micros},
      "settings": \{"band_width": 200}, "choices": [\{"time": 7000000, "is_accepted": false}]}
    """)
  tab.reload()
  expect tab.texts(css(".stage-clocks small"))[0].ends_with(origin)
  expect tab.is_visible("1 of 3 accepted") and tab.value("Band width") == "200"
}

test "an estimate that was saved before there were checks is unchecked" {
  (noise, pulses) = (json.encode(example.noise_log()), json.encode(example.pulse_log()))
  tab = open_tab("/")
  wait(1s)
  tab.store(:session, key, """
    \{"stet_version": 2, "noise": \{"text": {noise}}, "pulses": \{"text": {pulses}}}
    """)
  tab.reload()
  expect status(tab, "clocks") == "3.22 s, estimated"
  expect warnings(tab)[0].starts_with("The clock offset hasn't been checked")
}

test "settings that were saved while the pulses per turn were whole are unchanged" {
  (version, count) = (each("", `"stet_version": 2,`), each("1", "3", "3600"))
  tab = open_tab("/")
  wait(1s)
  tab.store(:session, key, """
    \{{version} "settings": \{"pulses_per_turn": {count}, "window": 350, "least_rise": 700,
      "tolerance": 40, "band_width": 200, "least_prominence": 3.5, "cylinders": 6}}
    """)
  tab.reload()
  go_to(tab, "logs")
  expect tab.value("Pulses per turn") == count
  wait(1s)
  saved = json.decode_saved<Project>(tab.stored(:session, key) else "")
  expect saved.settings == project.Settings {
    pulses_per_turn: saved.settings.pulses_per_turn,
    window: 350,
    least_rise: 700,
    tolerance: 40,
    band_width: 200,
    least_prominence: 3.5,
    cylinders: 6,
  }
}
