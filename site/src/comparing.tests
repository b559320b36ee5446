// The kept curve beside the current one, on drives M and N.
import csv
import markup
import test_tabs { BrowserTab, css, open_tab, wait }
import ./helpers/charts { curve_chart, drawn_at, read_path }
import ./helpers/drive_m {
  at_2350, cells_n, eight_levels, eight_loud_levels, eight_seats, enter_drive, heading, noise_m,
  noise_n, noise_with, noise_with_rear, open_m, patchy_noise,
}
import ./helpers/page {
  compared_at, csv_rows, explained, exported, go_to, headline, keep_shown, legend, old_boom,
  set_offset,
}
import ./helpers/rig { open_curve }

with test_tabs

fn in_svg(words: Str) -> Text {
  escaped: Html = "{words}"
  escaped.text()
}

// Each row's center and before_db.
fn before_column(tab: BrowserTab) -> List<(Text, Text)> {
  csv_rows(tab).map(row => (row[2], row[row.size - 2]))
}

test "the CSV keeps its rows and its cells, and ends with the level before and the change" {
  set_time_limit(120s)
  tab = open_m(patchy_noise())
  tab.type("Show", each("All microphones", "Cabin average", "Rear"))
  plain = csv.rows(exported(tab, "Export CSV"), ',')
  tab.click("Keep as before")
  expect csv.rows(exported(tab, "Export CSV"), ',') == plain.map(
    row => row + match row[3][..] {
      "level_db" | "cabin_db" => [Text("before_db"), "change_db"]
      "" => [Text(""), ""]
      else => [row[3], "0.00"]
    }
  )
}

test "a damper that takes 8 dB off Rear's boom shows in that band alone" {
  set_time_limit(120s)
  tab = open_m()
  keep_shown(tab, "Rear")
  expect csv_rows(tab).all(row => row.last() == "0.00")
  tab.click("New drive")
  enter_drive(tab, noise_n())
  tab.type("Show", "Rear")
  expect compared_at(tab, 2350) == "79.24,87.24,-8.00"
    and compared_at(tab, 3250) == "75.24,75.24,0.00"
  expect csv_rows(tab).count(row => row.last() != "0.00") == 1
  expect exported(tab, "Save picture").contains(">{in_svg(at_2350("8.0 dB quieter"))}<")
}

// The levels round to a difference of 6.79.
test "with all microphones shown, the cabin averages are compared before they're rounded" {
  set_time_limit(120s)
  tab = open_m()
  tab.click("Keep as before")
  go_to(tab, "logs")
  tab.paste("Noise log", noise_n())
  set_offset(tab)
  sheet = exported(tab, "Export CSV")
  expect sheet.starts_with(
    "from_rpm,to_rpm,center_rpm,cabin_db,Driver_db,Front_db,Rear_db,before_db,change_db\r\n"
  )
  expect sheet.contains("\n2300,2400,2350,75.96,71.24,73.24,79.24,82.75,-6.78\r")
  tab.click("Copy table")
  expect tab.copied() == sheet.replace(",", "\t")
  expect headline(tab) == "The cabin booms at 4,150 rpm, at Driver"
  expect old_boom(tab) == at_2350("6.8 dB quieter")
}

test "levels below zero are compared as any others are, and written as plain numbers" {
  set_time_limit(120s)
  tab = open_m(
    noise_with(heading, it => it.cells.map(cell => "{(cell.to_float() else 0.0) - 100.0}"))
  )
  tab.click("Keep as before")
  expect headline(tab) == "The cabin booms at 2,350 rpm, at Rear"
  expect explained(tab).contains("reaches -12.8 dB there")
  expect exported(tab, "Export CSV")
    .contains("\n2300,2400,2350,-17.25,-28.76,-26.76,-12.76,-17.25,0.00\r")
}

test "a curve that lacks a run is kept without it, at any Band width" {
  set_time_limit(120s)
  tab = open_m(noise_with_rear(it => if it.run == 2 { "" } else { none }))
  keep_shown(tab, "Rear")
  expect explained(tab)
    == "Measured in only 2 of 3 runs, it reaches 86.0 dB there, and stands 12.0 dB above its surroundings."
  tab.type("Band width", "200")
  enter_drive(tab, noise_m())
  tab.type("Show", "Rear")
  expect compared_at(tab, 2300) == "84.05,82.81,1.24"
  expect old_boom(tab) == "At 2,300 rpm, where it boomed before, it's now 1.2 dB louder."
}

test "runs, microphones and the offset change only the current curve" {
  set_time_limit(120s)
  tab = open_m()
  keep_shown(tab, "Rear")
  kept = before_column(tab)
  tab.click("Average run 2")
  expect compared_at(tab, 2350) == "86.00,87.24,-1.24"
  tab.click("Average run 2")
  tab.click("Rear")
  tab.type("Show", "Driver")
  expect compared_at(tab, 2350) == "71.24,87.24,-16.00" and before_column(tab) == kept
  set_offset(tab, "2.6")
  expect before_column(tab).has(("2350", "87.24"))
  expect before_column(tab).all(cell => cell.1 == "" or kept.has(cell))
}

test "one microphone can be compared with another" {
  tab = open_m()
  keep_shown(tab, "Front")
  tab.type("Show", "Rear")
  expect compared_at(tab, 2350) == "87.24,73.24,14.00"
}

test "at another Band width, the kept curve is what its own drive gives there" {
  set_time_limit(180s)
  (choice, width) = (each("Cabin average", "Rear"), each("35", "500"))
  tab = open_m(patchy_noise())
  tab.type("Show", choice)
  tab.type("Band width", width)
  own = csv_rows(tab).map(row => (row[2], row[3]))
  tab.type("Band width", "100")
  tab.click("Keep as before")
  enter_drive(tab, noise_n())
  tab.type("Band width", width)
  expect before_column(tab) == own
}

test "a band that only the kept curve reaches adds no row, and one that it lacks is blank" {
  set_time_limit(120s)
  tab = open_m(split_noise())
  keep_shown(tab, "Low")
  tab.type("Show", "High")
  expect compared_at(tab, 2350) == "no such band" and compared_at(tab, 3250) == "73.24,,"
}

// Low hears the speeds under 3,000 rpm, and High the rest.
fn split_noise() -> Text {
  noise_with("t,Low,High", it => {
    if it.rpm < 3000.0 { [it.cells[2], ""] } else { ["", it.cells[1]] }
  })
}

// Two microphones that take turns are 22 rpm apart.
test "a kept cabin average that has no level in narrow bands still has its columns" {
  tab = open_m(noise_with("t,Odd,Even", it => if it.line % 2 == 0 {
    ["", "70"]
  } else {
    ["70", ""]
  }))

  tab.click("Keep as before")
  tab.type("Band width", "10")
  expect exported(tab, "Export CSV").contains(",before_db,change_db\r")
  expect before_column(tab).all(cell => cell.1 == "")
}

test "it outlasts New drive and a reload, and forgetting it gives the exports that there were" {
  set_time_limit(180s)
  rear = noise_with("time,Rear", it => cells_n(it)[2..])
  plain = open_m(rear)
  (sheet, picture) = (exported(plain, "Export CSV"), exported(plain, "Save picture"))
  tab = open_m()
  keep_shown(tab, "Rear")
  tab.click("New drive")
  wait(1s)
  tab.reload()
  enter_drive(tab, rear)
  expect legend(tab).has("Before, Rear")
  expect compared_at(tab, 2350) == "79.24,87.24,-8.00"
  tab.click("Forget before")
  expect exported(tab, "Export CSV") == sheet and exported(tab, "Save picture") == picture
  tab.click("Undo")
  expect compared_at(tab, 2350) == "79.24,87.24,-8.00"
}

test "keeping, replacing and forgetting change nothing of the current drive" {
  set_time_limit(180s)
  tab = open_m(patchy_noise())
  for box in ["Front", "Average run 3"] { tab.click(box) }
  seen = drive_seen(tab)
  tab.click("Keep as before")
  expect drive_seen(tab) == seen
  keep_shown(tab, "Rear")
  tab.type("Show", "All microphones")
  expect drive_seen(tab) == seen
  tab.click("Forget before")
  expect drive_seen(tab) == seen
  tab.click("Undo")
  expect drive_seen(tab) == seen
}

// Its levels, its findings, its peaks, and all that's saved of it.
fn drive_seen(tab: BrowserTab) -> List<Text> {
  csv_rows(tab).flat_map(row => row[..6])
    + tab.texts(css(".stage small, .finding, .peaks td"))
    + [tab.stored(:session, "project") else panic("it's saved")]
}

test "the legend names the kept curve" {
  set_time_limit(120s)
  example = open_tab("/")
  expect example.count(css(".kept-curve")) == 0
  example.click("Keep as before")
  expect legend(example) == ["Energy average", "Quietest to loudest run", "Before", "Not all runs"]
  tab = open_m()
  tab.click("Keep as before")
  expect legend(tab)[..5] == ["Cabin average", "Driver", "Front", "Rear", "Before, cabin average"]
  keep_shown(tab, "Front")
  keep_shown(tab, "Rear")
  expect legend(tab)[2] == "Before, Rear"
  tab.click("Undo")
  expect legend(tab)[2] == "Before, Front"
}

test "the chart adds one line, which breaks at its gaps, has no peak label and is read out" {
  set_time_limit(120s)
  tab = open_m(patchy_noise())
  keep_shown(tab, "Rear")
  tab.type("Show", "Driver")
  expect [2350.0, 2850.0, 3250.0].map(rpm => drawn_at(tab, ".kept-curve", rpm))
    == ["87.2", "gap", "74.0"]
  expect read_path(tab, curve_chart, ".kept-curve").size == 2 and tab.count(css("path.spread")) == 1
  expect tab.texts(css(".peak")) == ["4,150"]
  tab.press_in("Band to read out", "right")
  expect tab.texts(css(".readout p"))[..2] == ["4,100–4,200 rpm", "79.2 dB"]
  expect tab.texts(css(".readout p"))[4..] == ["Before, Rear: 75.2 dB"]
  for _ in 0..13 { tab.press("left") }
  tab.type("Show", "All microphones")
  tab.press_in("Band to read out", "right")
  expect tab.texts(css(".readout p"))[4..] == ["Rear: 87.2 dB", "Before, Rear: 87.2 dB"]
  for _ in 0..5 { tab.press("right") }
  expect tab.texts(css(".readout p")).last() == "Before, Rear: no samples"
}

test "the chart and its readout take in the speeds that only the kept curve reaches" {
  set_time_limit(120s)
  (kept, other, band, first_line, level) = each(
    ("Low", "High", 12.5, "2,300–2,400 rpm", "87.2"),
    ("High", "Low", 31.5, "4,200–4,300 rpm", "73.2"),
  )
  tab = open_m(split_noise())
  keep_shown(tab, kept)
  if each(false, true) { tab.type("Show", other) } else { tab.click(kept) }
  expect drawn_at(tab, ".kept-curve", 1100.0 + band * 100.0) == level
  tab.point_at(css(".pointable"), band / 43.0 * tab.bounding_box(css(".pointable")).width, 100.0)
  expect tab.texts(css(".readout p")) == [first_line, "No samples", "Before, {kept}: {level} dB"]
}

fn are_apart(tab: BrowserTab, upper: Str, lower: Str) -> Bool {
  above = tab.bounding_box(css(upper))
  above.y + above.height <= tab.bounding_box(css(lower)).y
}

test "a kept curve that's 20 dB above eight microphones isn't cut off, and fits a phone" {
  set_time_limit(240s)
  name = each("Boot", "Boot_".repeat(12))
  seats = eight_seats.replace("Boot", name)
  tab = open_m(noise_with(seats, eight_loud_levels))
  keep_shown(tab, name)
  enter_drive(tab, noise_with(seats, eight_levels))
  expect drawn_at(tab, ".kept-curve", 4450.0) == "128.0" and tab.count(css(".area path.seat")) == 8
  tab.resize(360, 740)
  for choice in ["All microphones", "Driver", name] {
    tab.type("Show", choice)
    finding = if choice == name { ".old-boom" } else { ".caution" }
    expect not tab.overflows_horizontally(css("html"))
    expect are_apart(tab, ".panel-top", finding) and are_apart(tab, finding, ".plot")
    expect are_apart(tab, ".plot", ".legend") and are_apart(tab, ".legend", ".keeping")
    expect are_apart(tab, ".keeping", ".controls")
    for x in [5.0, 130.0, 140.0, 260.0] {
      tab.point_at(css(".pointable"), x, 100.0)
      (box, area) = (tab.bounding_box(css(".readout div")), tab.bounding_box(css(".pointable")))
      expect box.x >= 0.0 and box.x + box.width <= 360.0 and box.y >= area.y
      expect tab.bounding_box(css("path.kept-curve")).y > area.y
    }
  }
}

// The gray paths of a picture, which are the kept curve's line and its key.
fn gray_paths(picture: Str) -> List<Text> {
  picture.split_text("<path d='").filter_map(piece => {
    (path, rest) = piece.cut_text("' stroke='#8c8c8c'")
    if rest is none { none } else { Text(path) }
  })
}

// Run 2 has 76 dB and 86 at its boom, and run 1 is 6 dB quieter. So the axis goes from 69.04 to
// 88.56 over 400 pixels, which puts 76 dB at 257.4 and 86 dB at 52.5. A band is 90 pixels wide.
test "the picture adds the kept curve as one gray line, with no peak label" {
  tab = open_curve()
  tab.click("Average run 1")
  tab.click("Keep as before")
  for run in 1..=2 { tab.click("Average run {run}") }
  picture = exported(tab, "Save picture")
  [line, _] = gray_paths(picture) else panic("there's a line and a key")
  expect line.ends_with("L405 257.4L495 52.5L585 257.4M765 257.4L855 257.4")
  expect picture.contains(">Before<") and picture.count("<circle") == 1
  expect picture.contains(">2,100 rpm, 80.0 dB<") and not picture.contains("example")
  expect picture.contains(in_svg("At 2,100 rpm, where it boomed before, it's now 6.0 dB quieter."))
}

test "the picture has room for a kept curve that's 20 dB above eight microphones" {
  set_time_limit(120s)
  tab = open_m(noise_with(eight_seats.replace("Boot", "<b>Boot"), eight_loud_levels))
  keep_shown(tab, "<b>Boot")
  enter_drive(tab, noise_with(eight_seats, eight_levels))
  picture = exported(tab, "Save picture")
  expect picture.contains(">Before, &lt;b&gt;Boot<") and picture.count("stroke-dasharray") == 16
  [line, _] = gray_paths(picture) else panic("there's a line and a key")

  // The axis goes from 66.52 to 137.28, which puts 116 dB at 120.3 and 128 dB at 52.5.
  heights = line.split('L').list().map(place => Text(place.cut(' ').1 else ""))
  expect heights.size == 43 and heights.filter(height => height != "120.3") == ["52.5"]
}

test "the picture names no old boom if there was none, and owns up to a made-up before" {
  set_time_limit(120s)
  tab = open_tab("/")
  tab.click("Keep as before")
  tab.click("Use my own logs")
  enter_drive(tab, noise_m())
  tab.type("Show", "Rear")
  made_up = exported(tab, "Save picture")
  expect made_up.contains(" Before is made-up example data.<") and made_up.contains("boomed before")
  keep_shown(tab, "Front")
  flat = exported(tab, "Save picture")
  expect flat.contains(">Before, Front<") and not flat.contains("boomed before")
  expect not flat.contains("example")
}
