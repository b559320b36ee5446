// Where each warning goes when there are several at once, on the Curve stage and in its picture.
import test_tabs { BrowserTab, css }
import ./helpers/drive_m { noise_overloaded, open_m }
import ./helpers/drives { drive_d, pulse_text, thinned, with_losses }
import ./helpers/page {
  enter, exported, go_to, headline, keep_shown, open_with, set_offset, status, warnings,
}
import ./pipeline/units { seconds }

with test_tabs

const unlike: List<Text> = [
  "This isn't like for like, since the microphones differ.",
  "Before: Driver.",
  "Now: Driver, Front and Rear.",
]

const two_jumps: List<Text> = [
  "Pulses may be missed or doubled.",
  "The log has 2 jumps in speed, the first at 8.0 s.",
  "No engine halves or doubles its speed so suddenly, so check the sensor.",
]

const may_be_cut = "The pulse log may have cut runs short."

// Driver is kept. Then Rear overloads at its boom in two runs, 12 pulses are written twice, and
// every other pulse is missed for half a second.
fn open_troubled() -> BrowserTab {
  tab = open_m()
  keep_shown(tab, "Driver")
  go_to(tab, "logs")
  tab.paste("Noise log", noise_overloaded(runs: [2, 3]))
  pulses = thinned(with_losses(dropouts: 0, repeats: 12), time => 8.0 <= seconds(time) <= 8.5)
  tab.paste("Pulse log", pulse_text(pulses))
  set_offset(tab)
  tab
}

// The picture's red lines under its title, and the one at the right, above its chart.
fn red_lines(tab: BrowserTab) -> (List<Text>, Text) {
  picture = exported(tab, "Save picture").replace("&#39;", "'")
  [_, corner] = picture.split_text(`text-anchor="end" fill="#b91c1c">`) else panic("it has one")
  (picture.split_text("fill='#b91c1c'>")[1..].map(it => Text(it.cut('<').0)), corner.cut('<').0)
}

test "the stage and the picture each give several warnings in their own order" {
  set_time_limit(120s)
  tab = open_troubled()
  expect status(tab, "pulses") == "14 faults found"
  expect warnings(tab) == [
    unlike.join(" "),
    two_jumps.join(" "),
    "{may_be_cut} It has 12 pulses that repeat the time before them. Check the sensor, or log finer times.",
    "Rear cost the cabin average runs in some bands. A run only counts there if every ticked microphone has a sample of it.",
  ]
  expect red_lines(tab)
    == (two_jumps + ["The boom was measured in only 1 of 3 runs."] + unlike, may_be_cut)
}

test "the offset's two warnings follow the pulses', and the picture says that it's unchecked" {
  set_time_limit(120s)
  tab = open_troubled()
  go_to(tab, "clocks")
  tab.click(css(".presets button:first-child"))
  expect red_lines(tab).1 == "{may_be_cut} The clock offset was not checked."
  shown = warnings(tab)
  expect shown[2].starts_with(may_be_cut)
  expect shown[3].starts_with("The clock offset hasn't been checked")
  expect shown[4].contains("the offset between the clocks is only a guess")
}

test "a wheel that's entered without its missing tooth is warned of, even with no sound" {
  tab = open_with("", pulse_text(drive_d().wheel_pulses(12, place => place < 11)))
  enter(tab, "Pulses per turn", "11")
  go_to(tab, "curve")
  expect headline(tab) == "There's no sound yet"
  expect warnings(tab) == [
    "Pulses per turn looks wrong. The same repair recurs after every 11 logged pulses. Enter 12 instead: missing teeth count, and extra ones don't.",
  ]
}
