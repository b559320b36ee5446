import test_tabs { BrowserTab, css }
import ../helpers/rig { open_curve }

with test_tabs

fn band_row(tab: BrowserTab, number: Int) -> List<Text> {
  tab.texts(css(".bands tbody tr:nth-child({number}) td"))
}

// Four cylinders fire twice in a turn, so at 2,100 rpm that's 70 times a second.
test "the peak is listed with its spread and its firing frequency" {
  tab = open_curve()
  expect tab.texts(css(".peaks td")) == ["2,100", "84.0", "10.0", "80.0 to 86.0", "2 of 2", "70"]
  tab.type("Four-stroke cylinders", "6")
  expect tab.texts(css(".peaks td"))[5] == "105"
}

// The two runs cross 200 rpm in 1 s and 0.9 s, which is 20 samples and 18.
test "every band is listed, and an empty one has no level" {
  tab = open_curve()
  tab.click("Show all 10 bands")
  expect tab.count(css(".bands tbody tr")) == 10
  expect band_row(tab, 3) == ["1,400–1,600", "74.0", "70.0 to 76.0", "4.24", "2 of 2", "38"]
  expect band_row(tab, 8) == ["2,400–2,600", "Gap", "", "", "0 of 2", "0"]
  tab.click("Average run 2")
  expect band_row(tab, 3) == ["1,400–1,600", "70.0", "70.0 to 70.0", "", "1 of 1", "20"]
}

// The quick run leaves a sample every 25 rpm, so most bands of 10 rpm are empty.
test "a peak that's beside a gap says so" {
  tab = open_curve()
  for run in 1..=3 { tab.click("Average run {run}") }
  tab.type("Band width", "10")
  expect tab.texts(css(".peaks td"))[0] == "Beside a gap 2,015"
}
