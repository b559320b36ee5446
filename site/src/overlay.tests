// All the microphones at once, on drive M.
import test_tabs { BrowserTab, css }
import ./chart/pens { Pen }
import ./helpers/charts { curve_chart, drawn_at, read_pin, read_strip }
import ./helpers/drive_m { eight_levels, eight_seats, noise_m, noise_with, open_m, patchy_noise }
import ./helpers/drives { drive_d, pulse_text }
import ./helpers/page { go_to, headline, legend, open_with, set_offset, status }

with test_tabs

fn row(tab: BrowserTab, table: Str, number: Int) -> List<Text> {
  tab.texts(css("{table} tbody tr:nth-child({number}) td"))
}

test "the chart overlays the cabin average and each ticked microphone, and breaks at their gaps" {
  set_time_limit(120s)
  tab = open_m(patchy_noise())
  marks: List<Text> = [".mean", "[data-column='0']", "[data-column='1']", "[data-column='2']"]
  expect marks.map(mark => drawn_at(tab, mark, 3250.0)) == ["72.3", "71.2", "73.2", "74.0"]
  expect marks.map(mark => drawn_at(tab, mark, 2850.0)) == ["gap", "71.2", "73.2", "gap"]
  expect legend(tab) == ["Cabin average", "Driver", "Front", "Rear", "Not all runs"]
  expect tab.count(css(".one-run, path.spread, rect.unknown")) == 0
  expect tab.texts(css(".peak")) == ["2,350", "4,150"]
  expect read_pin(tab, curve_chart, ".peak.main").y.is_near(87.24, 0.1)

  dashes = tab.attribute(css("[data-column='2']"), "stroke-dasharray")
  tab.click("Front")
  expect tab.count(css("[data-column='1']")) == 0 and legend(tab)[2] == "Rear"
  expect tab.attribute(css("[data-column='2']"), "stroke-dasharray") == dashes
}

test "only a stretch that no ticked microphone has is gray" {
  set_time_limit(120s)
  tab = open_m(patchy_noise())
  expect tab.has_text(css(".controls"), "43 bands, none empty.")
  for name in ["Driver", "Front"] { tab.click(name) }
  (from, to) = read_strip(tab, curve_chart, ".unknown")
  expect from.is_near(2800.0, 3.0) and to.is_near(3000.0, 3.0)
  expect tab.has_text(css(".controls"), "43 bands, 2 empty.")
}

test "the readout gives each level" {
  tab = open_m(patchy_noise())
  tab.press_in("Band to read out", "right")
  expect tab.texts(css(".readout p")) == [
    "2,300–2,400 rpm",
    "Cabin average: 82.7 dB",
    "Driver: 71.2 dB",
    "Front: 73.2 dB",
    "Rear: 87.2 dB",
  ]
  for _ in 0..5 { tab.press("right") }
  expect tab.attribute("Band to read out", "aria-valuetext")
    == "2,800–2,900 rpm, Cabin average: no samples, Driver: 71.2 dB, Front: 73.2 dB, Rear: no samples"
}

test "the peak table has every ticked microphone's peaks, with all their levels" {
  tab = open_m()
  expect tab.texts(css(".peaks th"))[3..6] == ["Driver, dB", "Front, dB", "Rear, dB"]
  expect tab.count(css(".peaks tbody tr")) == 2
  expect row(tab, ".peaks", 1) == ["Rear", "2,350", "12.0", "71.2", "73.2", "87.2", "3 of 3", "78"]
  expect row(tab, ".peaks", 2)
    == ["Driver", "4,150", "8.0", "79.2", "73.2", "75.2", "3 of 3", "138"]
  tab.click("Driver")
  expect tab.texts(css(".peaks td")) == ["Rear", "2,350", "12.0", "73.2", "87.2", "3 of 3", "78"]
  tab.type("Show", "Rear")
  expect tab.texts(css(".peaks td")) == ["2,350", "87.2", "12.0", "86.0 to 89.0", "3 of 3", "78"]
}

test "a table keeps its order from one curve to another, and starts afresh with all shown" {
  tab = open_m()
  tab.type("Show", "Rear")
  tab.click("Show all 43 bands")
  for _ in 0..2 { tab.click(css(".bands th:nth-child(2) button")) }
  expect row(tab, ".bands", 1)[..2] == ["2,300–2,400", "87.2"]
  tab.type("Show", "Driver")
  expect row(tab, ".bands", 1)[..2] == ["4,100–4,200", "79.2"]
  tab.type("Show", "All microphones")
  expect row(tab, ".bands", 1)[0] == "1,100–1,200"
}

test "the band table has each level, or a gap" {
  tab = open_m(patchy_noise())
  tab.click("Show all 43 bands")
  expect row(tab, ".bands", 18) == ["2,800–2,900", "Gap", "71.2", "73.2", "Gap"]
  expect row(tab, ".bands", 22) == ["3,200–3,300", "72.3", "71.2", "73.2", "74.0"]
  tab.click("Front")
  expect row(tab, ".bands", 22) == ["3,200–3,300", "72.4", "71.2", "74.0"]
}

test "of two microphones that boom alike, the earlier is named" {
  tab = open_m(noise_with("time,Rear,Front,Rear", it => [it.cells[2], it.cells[1], it.cells[2]]))
  expect headline(tab) == "The cabin booms at 2,350 rpm, at Rear"
  expect tab.texts(css(".peaks td:first-child")) == ["Rear", "Mic 3"]
}

test "names are shown as they're written" {
  tab = open_m(noise_m("time,=1+1,,<b>Rear</b>"))
  expect headline(tab) == "The cabin booms at 2,350 rpm, at <b>Rear</b>"
  expect legend(tab)[1..4] == ["=1+1", "Mic 2", "<b>Rear</b>"]
  go_to(tab, "logs")
  expect tab.texts(css(".microphones b")) == ["=1+1", "Mic 2", "<b>Rear</b>"]
}

test "75 runs of eight microphones, logged 50 times a second, give their curves" {
  set_time_limit(300s)
  drive = drive_d(runs: 75)
  tab = open_with(noise_with(eight_seats, eight_levels, drive, 50.0), pulse_text(drive.pulses()))
  set_offset(tab)
  tab.type("Band width", "100")
  expect status(tab, "runs") == "75 of 75 accepted"
  expect headline(tab) == "The cabin booms at 4,450 rpm, at Boot"
  expect tab.count(css(".area path.seat")) == 8 and tab.count(css(".peaks tbody tr")) == 8
}

test "eight microphones each have their own pen, and fit a phone" {
  set_time_limit(180s)
  heading = each(eight_seats, eight_seats.replace("Boot", "Boot_".repeat(12)))
  tab = open_m(noise_with(heading, eight_levels))
  pens =
    List.filled_by(8, column => tab.attribute(css("[data-column='{column}']"), "stroke-dasharray"))
  expect Set.of(pens).size == 8 and Set.of(Pen.all.map(pen => Text(pen.color))).size == 8

  tab.resize(360, 740)
  tab.click("Show all 43 bands")
  expect not tab.overflows_horizontally(css("html"))
  for table in [".peaks table", ".bands table"] {
    expect not tab.overflows_horizontally(css(table))
  }

  for x in [5.0, 130.0, 140.0, 260.0] {
    tab.point_at(css(".pointable"), x, 100.0)
    (box, area) = (tab.bounding_box(css(".readout div")), tab.bounding_box(css(".pointable")))
    expect box.x >= 0.0 and box.x + box.width <= 360.0 and box.y >= area.y
  }

  go_to(tab, "logs")
  expect not tab.overflows_horizontally(css("html"))
}
