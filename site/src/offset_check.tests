// The logs can't always settle the clock offset, so the engineer has to check the estimate.
import random
import test_tabs { BrowserTab, css, open_tab, wait }
import ./helpers/drives { Drive, booming, drive_d, idle, noise_text, pulse_text }
import ./helpers/page {
  enter, exported, go_to, headline, offset_field, open_with, status, warnings,
}
import ./pipeline/units { seconds }
import ./project { LogKind }

with test_tabs

const unchecked = "The clock offset hasn't been checked"
const line_up = "The clocks line up"

// Whether the Curve stage warns of the offset, and whether its picture does.
fn owns_up(tab: BrowserTab) -> (Bool, Bool) {
  go_to(tab, "curve")
  (tab.screen().contains(unchecked), exported(tab, "Save picture").contains("not checked"))
}

test "a boom that rests on a wrong estimate comes with a warning, until the offset is set" {
  set_time_limit(120s)
  climbs = drive_d()
    .noise(2.5, booming)
    .filter(row => (drive_d().state_at(seconds(row.time) + 2.5)?.rpm_per_second else 0.0) > 0.0)
  tab = open_with(noise_text(climbs), pulse_text(drive_d().pulses()))
  expect status(tab, "clocks") == "1.19 s, estimated"
  expect owns_up(tab) == (true, true)
  expect headline(tab) == "The cabin booms at 1,225 rpm"
  expect warnings(tab)[0].contains("up to 45 rpm")

  tab.click("Check the clocks")
  enter(tab, offset_field, "2.5")
  expect owns_up(tab) == (false, false) and status(tab, "clocks") == "2.50 s, set by hand"
  expect headline(tab) == "The cabin booms at 1,825 rpm"

  go_to(tab, "clocks")
  tab.click("Use the estimate, 1.19 s")
  expect owns_up(tab) == (true, true)
}

test "a check keeps the offset, and lasts until the pulses per turn change" {
  set_time_limit(120s)
  tab = open_with(noise_text(drive_d().noise(2.5, booming)), pulse_text(drive_d().pulses()))
  expect status(tab, "clocks") == "2.43 s, estimated" and owns_up(tab) == (true, true)
  sheet = exported(tab, "Export CSV")
  tab.click("Check the clocks")
  tab.click(line_up)
  expect status(tab, "clocks") == "2.43 s, checked"
  expect exported(tab, "Save picture").contains("2.43 s, checked")
  expect owns_up(tab) == (false, false) and warnings(tab).is_empty()
  expect exported(tab, "Export CSV") == sheet

  tab.type("Band width", "100")
  tab.click("Average run 2")
  go_to(tab, "speed")
  tab.type("Smoothing", "500")
  wait(1s)
  tab.reload()
  expect status(tab, "clocks") == "2.43 s, checked" and status(tab, "runs") == "2 of 3 accepted"

  go_to(tab, "speed")
  for count in ["4", "2"] { enter(tab, "Pulses per turn", count) }
  expect status(tab, "clocks") == "2.43 s, estimated" and owns_up(tab) == (true, true)
}

test "the example comes checked, and logs that are pasted over it don't" {
  set_time_limit(120s)
  tab = open_tab("/")
  for _ in 0..2 {
    expect status(tab, "clocks") == "3.22 s, checked" and warnings(tab).is_empty()
    expect headline(tab) == "The cabin booms at 3,425 rpm"
    go_to(tab, "logs")
    tab.paste("Noise log", noise_text(drive_d().noise(2.5, booming)))
    tab.paste("Pulse log", pulse_text(drive_d().pulses()))
    expect status(tab, "clocks") == "2.43 s, estimated" and owns_up(tab) == (true, true)
    tab.click("Load the example")
  }
}

test "a curve that has no samples warns of an unchecked offset too" {
  tab = open_with("100,70\n101,70", pulse_text(drive_d().pulses()))
  go_to(tab, "curve")
  expect headline(tab) == "No sound falls within a sweep" and tab.screen().contains(unchecked)
}

type Step = check | nudge | use_estimate | log | unit | per_turn | same_per_turn | smooth | reload

// Takes a step, and returns what the offset then rests on. That's blank if it's only the page's
// own estimate.
fn take_step(tab: BrowserTab, step: Step, before: Str, edit rng: random.Rng) -> Text {
  kind = LogKind.all[rng.below(2)]
  match step {
    :check => {
      go_to(tab, "clocks")
      if before == "set by hand" {
        expect tab.is_disabled(line_up)
        return before
      }

      offset = tab.value(offset_field)
      tab.click(line_up)
      expect tab.value(offset_field) == offset
      "checked"
    }
    :nudge => {
      go_to(tab, "clocks")
      tab.click("0.05 s later")
      "set by hand"
    }
    :use_estimate => {
      go_to(tab, "clocks")
      tab.click(css(".presets button:first-child"))
      if before == "checked" { before } else { "" }
    }
    :log => {
      go_to(tab, "logs")
      tab.paste(kind.title, "# Another take\n{tab.value(kind.title)}")
      ""
    }
    :unit => {
      go_to(tab, "logs")
      for unit in ["milliseconds", "seconds"] { tab.type(css(".log-{kind.name} select"), unit) }
      ""
    }
    :per_turn => {
      go_to(tab, ["logs", "speed"][rng.below(2)])
      enter(tab, "Pulses per turn", if tab.value("Pulses per turn") == "2" { "1" } else { "2" })
      if before == "set by hand" { before } else { "" }
    }
    :same_per_turn => {
      go_to(tab, "speed")
      enter(tab, "Pulses per turn", "0{tab.value("Pulses per turn")}")
      before
    }
    :smooth => {
      go_to(tab, "speed")
      tab.type("Smoothing", "{100 + 50 * rng.below(5)}")
      before
    }
    :reload => {
      wait(1s)
      tab.reload()
      before
    }
  }
}

// With 20 dB of scatter, the estimate is a guess.
test "whatever she does, the curve and its picture warn just while nobody vouches for the offset" {
  set_time_limit(300s)
  var rng = random.new(each(0..8))
  scatter = [0.0, 20.0][rng.below(2)]
  drive = Drive { legs: [(2.0, idle), (4.0, 3000.0), (2.0, idle), (1.0, idle)] }
  noise = drive.noise(rng.float(), state => booming(state) + scatter * rng.normal())
  tab = open_with(noise_text(noise), pulse_text(drive.pulses()))
  expect owns_up(tab) == (true, true)

  // Each step comes after a check, a nudge or a new log.
  steps = Step.all.flat_map(step => [[Step.check, :check, :nudge, :log][rng.below(4)], step])
  var backing = ""
  for step in steps {
    backing = take_step(tab, step, backing, edit rng)
    expect owns_up(tab) == (backing == "", backing == "")
    expect status(tab, "clocks").ends_with(backing)
    expect backing == "" or not tab.screen().contains("guess")
  }
}
