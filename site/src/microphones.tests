// Ticks and Show, on drive M.
import test_tabs { BrowserTab, css, wait }
import ./helpers/drive_m {
  heading, noise_m, noise_with, noise_with_rear, open_m, patchy_noise, pulses_m,
}
import ./helpers/page { exported, go_to, headline, open_with, status, type_on, warnings }
import ./project

with test_tabs

const names: List<Text> = ["Driver", "Front", "Rear"]

fn ticked(tab: BrowserTab) -> List<Text> { names.filter(name => tab.is_checked(name)) }

fn shown(tab: BrowserTab) -> Text {
  tab.texts(css(".controls option[value='{tab.value("Show")}']"))[0]
}

test "the headline names the first peak shown, and where it is" {
  tab = open_m()
  expect status(tab, "runs") == "3 of 3 accepted" and warnings(tab).is_empty()
  expect tab.texts(css(".controls option")) == ["All microphones", "Cabin average"] + names
  expect headline(tab) == "The cabin booms at 2,350 rpm, at Rear"
  tab.type("Show", "Driver")
  expect headline(tab) == "The cabin booms at 4,150 rpm, at Driver"
  expect status(tab, "curve") == "Boom at 4,150 rpm"
  tab.type("Show", "Front")
  expect headline(tab) == "No boom stands out at Front"
  tab.type("Show", "Cabin average")
  expect headline(tab) == "The cabin booms at 2,350 rpm, in the cabin average"
  tab.type("Least peak", "10")
  expect headline(tab) == "No boom stands out in the cabin average"
  tab.type("Show", "All microphones")
  tab.click("Rear")
  expect headline(tab) == "No boom stands out"
}

test "a microphone's CSV is the one that its column gives alone" {
  set_time_limit(120s)
  column = each(0..3)
  tab = open_m(patchy_noise())
  tab.type("Show", names[column])
  alone = patchy_noise().lines().map(line => {
    cells = line.split(',').list()
    "{cells[0]},{cells[column + 1]}"
  })

  expect exported(tab, "Export CSV") == exported(open_m(alone.join("\n")), "Export CSV")
}

// A band of 100 rpm takes 0.22 s, which is four samples or five for each run and each microphone.
test "the cabin average has a spread, peaks and a count of all the samples that it used" {
  tab = open_m()
  tab.type("Show", "Cabin average")
  sheet = exported(tab, "Export CSV")
  expect sheet.contains("\n2300,2400,2350,82.75,81.50,84.50,1.73,3,36,1,9.20,81.50,84.50,81.50\r")
  expect sheet.contains("\n4100,4200,4150,76.65,75.40,78.40,1.73,3,36,2,3.10,75.40,78.40,75.40\r")
}

test "a microphone that costs the cabin average runs is named, until it's unticked" {
  tab = open_m(patchy_noise())
  for choice in ["All microphones", "Driver", "Cabin average"] {
    tab.type("Show", choice)
    expect warnings(tab) == [
      "Rear cost the cabin average runs in some bands. A run only counts there if every ticked microphone has a sample of it.",
    ]
  }

  expect exported(tab, "Export CSV").contains("\n3200,3300,3250,72.30,72.30,72.30,0.00,2,")
  tab.type("Show", "Rear")
  expect exported(tab, "Export CSV").contains("\n3200,3300,3250,74.00,74.00,74.00,0.00,2,")
  tab.click("Rear")
  expect warnings(tab).is_empty() and shown(tab) == "All microphones"
  expect headline(tab) == "The cabin booms at 4,150 rpm, at Driver"
  expect tab.texts(css(".controls option"))
    == ["All microphones", "Cabin average", "Driver", "Front"]
}

test "a microphone that never has a level leaves the others their curves" {
  tab = open_m(noise_with_rear(_ => ""))
  expect headline(tab) == "The cabin booms at 4,150 rpm, at Driver"
  tab.type("Show", "Cabin average")
  expect headline(tab) == "There are no samples in the cabin average"
  tab.type("Show", "Rear")
  expect headline(tab) == "There are no samples at Rear" and not tab.is_visible("Export CSV")
  tab.type("Show", "All microphones")
  for name in names[..2] { tab.click(name) }
  expect headline(tab) == "There are no samples at the ticked microphones"
  for run in 1..=3 { tab.click("Average run {run}") }
  expect headline(tab) == "No run is accepted"
}

// The offset and its check, and each run's verdict, tick and count of samples.
fn shared(tab: BrowserTab) -> List<Text> {
  go_to(tab, "runs")
  found = tab.texts(css(".stage small"))[..5] + tab.texts(css(".runs td"))
  ticks = List.filled_by(3, run => "{tab.is_checked("Average run {run + 1}")}")
  go_to(tab, "curve")
  found + ticks
}

test "ticks and Show never change the offset, its check or the runs" {
  set_time_limit(120s)

  // Only Driver hears run 1, and Rear misses run 2 as well.
  noise = noise_with(heading, it => match it.run {
    1 => [it.cells[0], "", ""]
    2 => [it.cells[0], it.cells[1], ""]
    else => it.cells
  })

  tab = open_with(noise, pulses_m())
  go_to(tab, "clocks")
  if each(false, true) { tab.click("The clocks line up") }
  before = shared(tab)
  expect before.count(cell => cell == "Comparable") == 3 and before.has("3 of 3 accepted")
  for (name, choice) in [("Driver", "Rear"), ("Front", "Cabin average"), ("Driver", "Driver")] {
    tab.click(name)
    tab.type("Show", choice)
    expect shared(tab) == before
  }
}

fn mean(cells: [Text]) -> Text {
  "{10.0 * (cells.sum(cell => 10.0.pow((cell.to_float() else 0.0) / 10.0)) / 3.0).log10()}"
}

test "the estimate and the chart of sound go by each line's energy mean" {
  seen = [noise_m(), noise_with("time,mean", it => [mean(it.cells)])].map(noise => {
    tab = open_with(noise, pulses_m())
    go_to(tab, "clocks")
    (status(tab, "clocks"), tab.texts(css(".facts dd")), tab.attribute(css(".pair .sound"), "d"))
  })

  expect seen[0] == seen[1]
}

test "ticks and Show outlast a reload, and typing in the noise log resets them until Undo" {
  set_time_limit(120s)
  tab = open_with(noise_m(), pulses_m())
  go_to(tab, "clocks")
  tab.click("The clocks line up")
  offset = status(tab, "clocks")
  go_to(tab, "curve")
  tab.click("Rear")
  tab.type("Show", "Driver")
  wait(1s)
  tab.reload()
  expect ticked(tab) == ["Driver", "Front"] and shown(tab) == "Driver"
  expect status(tab, "clocks") == offset and offset.ends_with("checked")
  expect not tab.is_disabled("Driver")
  tab.click("Front")
  expect tab.is_disabled("Driver") and not tab.is_disabled("Front")

  type_on(tab, :noise, "\n")
  go_to(tab, "curve")
  expect ticked(tab) == names and shown(tab) == "All microphones"
  expect tab.is_visible("The noise log has changed, so every microphone is ticked again.")
  tab.click("Undo")
  expect ticked(tab) == ["Driver"] and shown(tab) == "Driver" and status(tab, "clocks") == offset
}

test "a tick alone is worth an Undo, and one Undo covers typing in both logs" {
  set_time_limit(180s)
  tab = open_with(noise_m(), pulses_m())
  go_to(tab, "curve")
  tab.click("Front")
  if each(false, true) { tab.click("Average run 2") }
  before = tab.texts(css(".stage small"))
  first = each(project.LogKind.all)
  type_on(tab, first, "\n")
  go_to(tab, "curve")
  expect ticked(tab).has("Front") == (first is :noise)
  type_on(tab, if first is :noise { :pulses } else { :noise }, "\n")
  go_to(tab, "curve")
  expect ticked(tab) == names
  tab.click("Undo")
  expect ticked(tab) == ["Driver", "Rear"] and tab.texts(css(".stage small")) == before
}

test "a log of one microphone has no Show and no ticks" {
  tab = test_tabs.open_tab("/")
  expect tab.count(css(".controls select, .microphone-switches")) == 0
  expect open_m().count(css(".controls select, .microphone-switches")) == 2
}
