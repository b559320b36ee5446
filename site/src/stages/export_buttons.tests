import codec
import sha256
import test_tabs { BrowserTab, css, open_tab }
import ../helpers/drive_m { noise_m, noise_with, noise_with_rear, open_m, patchy_noise, pulses_m }
import ../helpers/page { exported, go_to, open_with, warnings }
import ../helpers/rig { open_curve }

with test_tabs

test "the CSV has every band, with its spread, its peak and each accepted run" {
  tab = open_curve()
  tab.click("Export CSV")
  [file] = tab.downloads() else panic("there's one download")
  lines = file.text().lines().map(line => "{line}")
  expect file.name == "noise-by-speed.csv" and lines.size == 11
  expect lines[0]
    == "from_rpm,to_rpm,center_rpm,level_db,lowest_db,highest_db,std_dev_db,runs,samples,peak_rank,peak_prominence_db,run_1_db,run_2_db"
  expect lines[5] == "1800,2000,1900,73.96,70.00,76.00,4.24,2,38,,,70.00,76.00"
  expect lines[6] == "2000,2200,2100,83.96,80.00,86.00,4.24,2,38,1,10.00,80.00,86.00"
  expect lines[8] == "2400,2600,2500,,,,,0,0,,,,"
}

test "the copied table follows the runs that are ticked" {
  tab = open_curve()
  tab.click("Average run 1")
  tab.click("Copy table")
  lines = (tab.copied() else "").lines().map(line => "{line}")
  expect lines[0].ends_with("peak_prominence_db\trun_2_db")
  expect lines[6] == "2000\t2200\t2100\t86.00\t86.00\t86.00\t\t1\t18\t1\t10.00\t86.00"
  tab.click("Average run 2")
  expect not tab.is_visible("Copy table")
}

// The levels go from 70 to 86 dB, so the axis goes from 69.04 to 88.56 over 400 pixels. That puts
// 73.96 dB at 299.1, and 83.96 dB at 94.2. A band is 90 pixels wide.
test "the picture has the curve, its gap, its peak and how it was made" {
  tab = open_curve()
  tab.click("Save picture")
  picture = tab.downloads()[0].text()
  expect picture.contains("L405 299.1L495 94.2L585 299.1M765 299.1L855 299.1\"")
  expect picture.contains("class='gap' x='630' width='90'")
  expect picture.contains(">2,100 rpm, 84.0 dB<")
    and picture.contains(">The cabin booms at 2,100 rpm<")
  expect picture.contains(
    ">Runs 1 and 2 of 3, in bands of 200 rpm. Clock offset -5.00 s, set by hand.<"
  )
}

test "a picture owns up to example data, and to a run that isn't comparable" {
  tab = open_tab("/")
  tab.click("Average run 6")
  tab.click("Save picture")
  expect tab.downloads()[0].text().contains("checked. Not comparable: 6. Made-up example data.<")
}

// The CSV's levels in the band that has this center.
fn levels_at(tab: BrowserTab, center: Int) -> Text {
  (_, rest) = exported(tab, "Export CSV").cut_text("\n{center - 50},{center + 50},{center},")
  rest?.cut('\r').0 else "no such band"
}

test "with all microphones shown, the CSV has the cabin average and each one's level" {
  tab = open_m()
  expect exported(tab, "Export CSV")
    .starts_with("from_rpm,to_rpm,center_rpm,cabin_db,Driver_db,Front_db,Rear_db\r\n")
  expect levels_at(tab, 2350) == "82.75,71.24,73.24,87.24"
  expect levels_at(tab, 3250) == "73.55,71.24,73.24,75.24"
  tab.click("Average run 2")
  expect levels_at(tab, 2350) == "81.50,70.00,72.00,86.00"
  tab.click("Copy table")
  expect tab.copied() == exported(tab, "Export CSV").replace(",", "\t")
}

test "gaps are blank, and an unticked microphone is in neither the columns nor the average" {
  tab = open_m(patchy_noise())
  for center in [2850, 2950] { expect levels_at(tab, center) == ",71.24,73.24," }
  expect levels_at(tab, 3250) == "72.30,71.24,73.24,74.00"
  tab.click("Rear")
  expect exported(tab, "Export CSV").contains("cabin_db,Driver_db,Front_db\r\n")
  for center in [2850, 2950, 3250] { expect levels_at(tab, center) == "72.36,71.24,73.24" }
}

test "a microphone that logs half as often weighs the same" {
  tab = open_m(noise_with_rear(it => if it.line % 2 == 0 { "" } else { none }))
  expect levels_at(tab, 2350).starts_with("82.75,") and levels_at(tab, 3250).starts_with("73.55,")
}

test "a run that one microphone missed still counts for the others" {
  tab = open_m(noise_with_rear(it => if it.run == 2 { "" } else { none }))
  expect levels_at(tab, 2350) == "81.50,71.24,73.24,86.00"
  go_to(tab, "runs")
  expect tab.texts(css(".runs .status"))[1] == "Comparable" and tab.is_checked("Average run 2")
}

test "the rows span every band that any ticked microphone reached" {
  noise = noise_with("t,Low,High", it => {
    if it.rpm < 3000.0 { [it.cells[0], ""] } else { ["", it.cells[1]] }
  })

  tab = open_m(noise)

  // Only run 2 keeps a sample as fast as the last band.
  expect levels_at(tab, 1150) == ",71.24," and levels_at(tab, 5350) == ",,75.00"
  tab.click("Low")
  expect levels_at(tab, 2950) == "no such band" and levels_at(tab, 3050) == "73.24,73.24"
}

test "tabs, or semicolons and decimal commas, give the same CSV" {
  set_time_limit(120s)
  (separator, mark) = each(("\t", "."), (";", ","))
  noise = each(noise_m(), patchy_noise())
  expect exported(open_m(noise.replace(",", separator).replace(".", mark)), "Export CSV")
    == exported(open_m(noise), "Export CSV")
}

test "no name can run as a formula" {
  tab = open_m(noise_m("time,=1+1,,<b>Rear</b>"))
  kept: List<Text> = each([], ["before_db", "change_db"])
  if not kept.is_empty() { tab.click("Keep as before") }
  tab.click("Copy table")
  for (text, separator) in [(exported(tab, "Export CSV"), ','), (tab.copied() else "", '\t')] {
    expect csv.rows(text, csv.Separator(separator))[0][4..]
      == [Text("'=1+1_db"), "Mic 2_db", "<b>Rear</b>_db"] + kept
  }
}

test "the example's exports are what they were before there could be several microphones" {
  tab = open_tab("/")
  expect codec.hex(sha256.sha256(exported(tab, "Export CSV"))).starts_with("435d29b9085b70c4")
  expect codec.hex(sha256.sha256(exported(tab, "Save picture"))).starts_with("80b5db6ac971b0ab")
}

test "the picture overlays the ticked microphones, with a legend, and names any that's left out" {
  tab = open_m(patchy_noise())
  all = exported(tab, "Save picture")
  for words in [
    "The cabin booms at 2,350 rpm, at Rear",
    "2,350 rpm, 87.2 dB",
    "4,150 rpm, 79.2 dB",
  ] {
    expect all.contains(">{words}<")
  }

  expect ["Cabin average", "Driver", "Front", "Rear"].all(name => all.contains(">{name}<"))
  expect all.count("stroke-dasharray") == 6 and not all.contains("left out")

  // Rear's line is in two pieces, and its key is a third.
  rear = all.split_text("<path ").filter(path => path.contains("stroke='#dc2626' stroke-width='2'"))
  expect rear.map(path => path.cut_text("stroke").0.count("M")) == [2, 1]

  tab.click("Rear")
  two = exported(tab, "Save picture")
  expect two.contains(">The cabin booms at 4,150 rpm, at Driver<")
    and two.contains(">Rear is left out.<")
  expect two.count("stroke-dasharray") == 4 and not two.contains(">Rear<")

  tab.type("Show", "Front")
  one = exported(tab, "Save picture")
  expect one.contains(">No boom stands out at Front<") and one.contains(">Rear is left out.<")
  expect one.contains("id=\"spread\"") and one.count("stroke-dasharray") == 0
}

test "whatever is shown, the page and the picture warn that the offset hasn't been checked" {
  tab = open_with(noise_m(), pulses_m())
  go_to(tab, "curve")
  for choice in ["All microphones", "Cabin average", "Driver", "Front", "Rear"] {
    tab.type("Show", choice)
    expect warnings(tab)[0].starts_with("The clock offset hasn't been checked")
    expect exported(tab, "Save picture").contains(">The clock offset was not checked.<")
  }
}

test "a name is only text in the picture" {
  picture = exported(open_m(noise_m("time,=1+1,,<b>Rear</b>")), "Save picture")
  expect ["=1+1", "Mic 2", "&lt;b&gt;Rear&lt;/b&gt;"].all(name => picture.contains(">{name}<"))
  expect picture.contains("rpm, at &lt;b&gt;Rear&lt;/b&gt;<") and not picture.contains("<b>")
}

test "with nothing kept, a row of levels below zero is written as it always was" {
  tab = open_m(noise_with("time,A,B", _ => ["-20", "-20"]))
  row = ["2300", "2400", "2350", "-20.00", "-20.00", "-20.00"].map(cell => "\"{cell}\"").join(",")
  expect exported(tab, "Export CSV").contains("\n{row}\r")
}

test "with nothing kept, drive M's exports are what they were before a curve could be kept" {
  set_time_limit(120s)
  tab = open_m(patchy_noise())
  tab.click("Front")
  var files = ""
  for choice in ["All microphones", "Cabin average", "Rear"] {
    tab.type("Show", choice)
    files.add(exported(tab, "Export CSV") + exported(tab, "Save picture"))
  }

  expect codec.hex(sha256.sha256(files)).starts_with("57354351fda661fc")
}
