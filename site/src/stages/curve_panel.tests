import test_tabs { BrowserTab, css }
import ../helpers/charts { curve_chart, read_path, read_pin, read_strip }
import ../helpers/page { explained, go_to, headline, set_offset, warnings }
import ../helpers/rig { open_curve }

with test_tabs

// Each piece of a line, as its whole decibels at each hundred rpm.
fn drawn(tab: BrowserTab, mark: Str) -> List<Text> {
  read_path(tab, curve_chart, mark)
    .map(piece => piece.map(dot => "{(dot.x / 100.0).to_fixed(0)}:{dot.y.to_fixed(0)}").join(" "))
}

// The energy average of 70 and 76 dB is 73.96, where the plain one is 73.
test "the chart has the average, its spread and its runs, and they all stop at the gap" {
  set_time_limit(120s)
  tab = open_curve()
  expect drawn(tab, ".mean") == ["11:74 13:74 15:74 17:74 19:74 21:84 23:74", "27:74 29:74"]
  expect drawn(tab, "[data-run='2']")
    == ["11:76 13:76 15:76 17:76 19:76 21:86 23:76", "27:76 29:76"]
  expect drawn(tab, ".spread")[1] == "27:70 29:70 29:76 27:76"
  expect drawn(tab, ".partial").is_empty() and tab.count(css("[data-run='3']")) == 0
  (from, to) = read_strip(tab, curve_chart, ".unknown")
  expect from.is_near(2400.0, 1.0) and to.is_near(2600.0, 1.0)
  expect tab.texts(css(".peak")) == ["2,100"]
  peak = read_pin(tab, curve_chart, ".peak")
  expect peak.x.is_near(2100.0, 3.0) and peak.y.is_near(83.96, 0.1)
}

test "pointing at a band reads it out" {
  set_time_limit(120s)
  tab = open_curve()
  band = tab.bounding_box(css(".pointable")).width / 10.0
  tab.point_at(css(".pointable"), 5.5 * band, 200.0)
  expect tab.texts(css(".readout p"))
    == ["2,000–2,200 rpm", "84.0 dB", "Runs from 80.0 to 86.0 dB", "38 samples in 2 runs"]
  tab.point_at(css(".pointable"), 7.1 * band, 200.0)
  expect tab.texts(css(".readout p")) == ["2,400–2,600 rpm", "No samples"]
  tab.hover(css("h1"))
  expect tab.count(css(".readout")) == 0
}

test "the arrow keys read out the bands, starting from the boom" {
  tab = open_curve()
  tab.press_in("Band to read out", "right")
  expect tab.texts(css(".readout p"))[0] == "2,000–2,200 rpm"
  for _ in 0..2 { tab.press("right") }
  expect tab.attribute("Band to read out", "aria-valuetext") == "2,400–2,600 rpm, No samples"
  for _ in 0..12 { tab.press("left") }
  expect tab.texts(css(".readout p"))[0] == "1,000–1,200 rpm"
}

test "the finding follows the runs that are ticked" {
  tab = open_curve()
  expect headline(tab) == "The cabin booms at 2,100 rpm" and warnings(tab).is_empty()
  expect explained(tab)
    == "The average of 2 runs reaches 84.0 dB there, and stands 10.0 dB above its surroundings."

  // The quick run has the fewest samples, but is still a third of 10 log((10⁸ + 10^8.6 + 10¹⁰) /
  // 3).
  tab.click("Average run 3")
  expect explained(tab).starts_with("The average of 3 runs reaches 95.4 dB")
  expect warnings(tab) == [
    "Run 3 is in the average by your choice, though it isn't comparable: 125% faster than the median.",
  ]

  for run in 1..=3 { tab.click("Average run {run}") }
  expect headline(tab) == "No run is accepted"
  expect tab.texts(css(".stage-curve small")) == ["No run accepted"]
  tab.click("Average run 1")
  expect explained(tab).starts_with("The average of 1 run reaches 80.0 dB")
}

test "wide bands flatten the boom" {
  tab = open_curve()
  expect tab.has_text(css(".controls"), "10 bands, 1 empty.")
  tab.type("Band width", "500")
  expect headline(tab) == "The cabin booms at 2,250 rpm"
    and tab.has_text(css(".controls"), "4 bands, none empty.")
  tab.type("Least peak", "8")
  expect headline(tab) == "No boom stands out"
}

test "with no sweep, or no sound in any, the curve says where to look" {
  tab = open_curve()
  set_offset(tab, "8000000000")
  expect headline(tab) == "No sound falls within a sweep" and tab.is_visible("Go to Clocks")
  go_to(tab, "runs")
  tab.type("Least rise", "5000")
  go_to(tab, "curve")
  expect headline(tab) == "No rising sweep was found" and tab.is_visible("Go to Runs")
}
