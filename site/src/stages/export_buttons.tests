import test_tabs { open_tab }
import ../rig { open_curve }

with test_tabs

test "the CSV has every band, with its spread, its peak and each accepted run" {
  tab = open_curve()
  tab.click("Export CSV")
  [file] = tab.downloads() else panic("there's one download")
  lines = file.text().lines().map(line => "{line}")
  expect file.name == "noise-by-speed.csv" and lines.size == 11
  expect lines[0]
    == "from_rpm,to_rpm,center_rpm,level_db,lowest_db,highest_db,std_dev_db,runs,samples,peak_rank,peak_prominence_db,run_1_db,run_2_db"
  expect lines[5] == "1800,2000,1900,73.96,70.00,76.00,4.24,2,38,,,70.00,76.00"
  expect lines[6] == "2000,2200,2100,83.96,80.00,86.00,4.24,2,38,1,10.00,80.00,86.00"
  expect lines[8] == "2400,2600,2500,,,,,0,0,,,,"
}

test "the copied table follows the runs that are ticked" {
  tab = open_curve()
  tab.click("Average run 1")
  tab.click("Copy table")
  lines = (tab.copied() else "").lines().map(line => "{line}")
  expect lines[0].ends_with("peak_prominence_db\trun_2_db")
  expect lines[6] == "2000\t2200\t2100\t86.00\t86.00\t86.00\t\t1\t18\t1\t10.00\t86.00"
  tab.click("Average run 2")
  expect not tab.is_visible("Copy table")
}

// The levels go from 70 to 86 dB, so the axis goes from 69.04 to 88.56 over 400 pixels. That puts
// 73.96 dB at 299.1, and 83.96 dB at 94.2. A band is 90 pixels wide.
test "the picture has the curve, its gap, its peak and how it was made" {
  tab = open_curve()
  tab.click("Save picture")
  picture = tab.downloads()[0].text()
  expect picture.contains("L405 299.1L495 94.2L585 299.1M765 299.1L855 299.1\"")
  expect picture.contains("class='gap' x='630' width='90'")
  expect picture.contains(">2,100 rpm, 84.0 dB<")
    and picture.contains(">The cabin booms at 2,100 rpm<")
  expect picture.contains(
    ">Runs 1 and 2 of 3, in bands of 200 rpm. Clock offset -5.00 s, set by hand.<"
  )
}

test "a picture owns up to example data, and to a run that isn't comparable" {
  tab = open_tab("/")
  tab.click("Average run 6")
  tab.click("Save picture")
  expect tab.downloads()[0].text().contains("checked. Not comparable: 6. Made-up example data.<")
}
