import test_tabs { BrowserTab, css }
import ../helpers/drive_m { heading, noise_m, noise_with, open_m, patchy_noise, pulses_m }
import ../helpers/page { enter, go_to, headline, open_with, status, warnings }
import ../helpers/rig { rig_noise, rig_pulses }

with test_tabs

const three_samples = "time,level\n1.0,70\n1.5,71\n3.5,72"

// Twenty-one pulses, `gap` apart.
fn even_pulses(gap: F64) -> Text {
  List.filled_by(21, i => (F64(i) * gap).to_fixed(3)).join("\n")
}

fn summaries(tab: BrowserTab) -> List<Text> { tab.texts(css(".summary")) }

test "each log is summed up as it's pasted" {
  tab = open_with(three_samples, even_pulses(0.025))
  expect summaries(tab) == ["3 samples over 2.5 s", "21 pulses over 0.5 s, from 1,200 to 1,200 rpm"]
  expect warnings(tab).is_empty()
  enter(tab, "Pulses per turn", "1")
  expect summaries(tab)[1] == "21 pulses over 0.5 s, from 2,400 to 2,400 rpm"
  tab.click("Clear noise log")
  expect summaries(tab)[0] == "No samples yet"
}

test "a number of pulses that makes no sense changes nothing" {
  tab = open_with(three_samples, even_pulses(0.025))
  enter(tab, "Pulses per turn", each("0", "1.25", "3600.5", "", "many"))
  expect summaries(tab)[1] == "21 pulses over 0.5 s, from 1,200 to 1,200 rpm"
}

test "times may be in milliseconds" {
  tab = open_with(three_samples, even_pulses(25.0))
  tab.type(css(".log-pulses select"), "milliseconds")
  expect summaries(tab) == ["3 samples over 2.5 s", "21 pulses over 0.5 s, from 1,200 to 1,200 rpm"]
}

test "lines that were skipped, and a clock that goes back, are named" {
  tab = open_with("1,70\n2,OVER\n3,71\n4\n5,72", "1\n2\n1.5")
  expect summaries(tab) == ["3 samples over 4.0 s", "No pulses yet"]
  expect warnings(tab) == [
    "Skipped lines 2 and 4, which aren't just a time and a level in dB. The first is “2,OVER”.",
    "The time goes back on line 3, “1.5”. The log can't be used until that's put right.",
  ]
}

test "the stage's tab counts the skipped lines, so they're seen from the other stages" {
  tab = open_with("1,70\n2,OVER\n3,71", "1\n2\nlost\n3")
  expect tab.texts(css(".stage-logs small")) == ["2 lines skipped"]
}

test "logs that were pasted the wrong way round can be swapped" {
  tab = open_with(rig_pulses(), rig_noise())
  expect not tab.is_visible("See the curve")
  tab.click("Swap them")
  expect tab.value("Noise log") == rig_noise() and tab.value("Pulse log") == rig_pulses()
  expect warnings(tab).is_empty()
  tab.click("See the curve")
  expect tab.is_visible("Export CSV")
}

test "a dropped file is read, even with a byte-order mark or a heading that isn't UTF-8" {
  set_time_limit(120s)
  tab = open_with(three_samples, even_pulses(0.025))
  tab.add_file(
    "cabin.csv",
    "text/csv",
    each(concat(["\u{feff}1,70\n2,71"]), concat([[0xb5], "Pa\n1,70\n2,71"])),
  )
  tab.drop_files(css(".log-noise"), ["cabin.csv"])
  expect summaries(tab)[0] == "2 samples over 1.0 s"
  expect tab.value("Noise log").ends_with("2,71")
}

test "pasting several lines replaces a log, and isn't mixed into it" {
  tab = open_with(three_samples, even_pulses(0.025))
  tab.paste("Noise log", "7,70\n8,71")
  expect tab.value("Noise log") == "7,70\n8,71"
}

test "a log can be corrected in its field" {
  tab = open_with("1,70\n2,OVER", even_pulses(0.025))
  tab.type("Noise log", "1,70\n2,99")
  expect summaries(tab)[0] == "2 samples over 1.0 s" and warnings(tab).is_empty()
}

test "all of a long log is used, though only its start is shown" {
  tab = open_with(
    three_samples,
    List.filled_by(30_001, i => (F64(i) / 100.0).to_fixed(3)).join("\n"),
  )
  expect summaries(tab)[1] == "30,001 pulses over 300.0 s, from 3,000 to 3,000 rpm"
  expect tab.value("Pulse log").size < 6000 and tab.attribute("Pulse log", "readonly") is not none
}

test "a file that isn't text doesn't replace the log" {
  set_time_limit(120s)
  tab = open_with(three_samples, even_pulses(0.025))
  tab.add_file("cabin.xlsx", "application/zip", [0x50, 0x4b, 3, 4, 0, 0])
  tab.drop_files(css(".log-noise"), ["cabin.xlsx"])
  expect tab.is_visible("cabin.xlsx isn't plain text. Save it as CSV, and try again.")
  expect tab.value("Noise log") == three_samples
}

test "the microphones are listed, each with its count of cells that aren't a level" {
  tab = open_m(patchy_noise())
  go_to(tab, "logs")
  expect tab.texts(css(".microphones li")) == [
    "Driver: 0 cells empty or not a level",
    "Front: 0 cells empty or not a level",
    "Rear: 31 cells empty or not a level",
  ]
  expect warnings(tab).is_empty() and status(tab, "logs") == "Both read"
  expect summaries(tab)[0] == "970 samples over 48.5 s" and status(tab, "runs") == "3 of 3 accepted"
  tab.paste("Noise log", "time,level,\n0.025,70,\n0.075,70,")
  expect tab.count(css(".microphones")) == 0 and summaries(tab)[0] == "2 samples over 0.1 s"
}

test "several levels with no heading give no curve, and the warning suggests one" {
  tab = open_with(noise_m(""), pulses_m())
  expect warnings(tab)[0].ends_with(
    "The first is “0.025,60.0,60.0,60.0”. For two to eight microphones, add a heading that has as many columns as the first line of numbers, such as “time,Driver,Rear”."
  )
  go_to(tab, "curve")
  expect headline(tab) == "There's no sound yet"
}

test "a line with a fourth level is skipped, and reported by its number" {
  noise = noise_with(heading, it => if it.line == 2 { it.cells + ["61"] } else { it.cells })
  expect warnings(open_with(noise, pulses_m()))
    == ["Skipped line 4, which isn't just a time and 3 levels in dB: “0.125,60.0,60.0,60.0,61”."]
}

test "a log of nine microphones is refused" {
  tab = open_with(noise_with("time,a,b,c,d,e,f,g,h,i", it => it.cells.repeat(3)), pulses_m())
  expect warnings(tab) == [
    "This log has 9 microphones, and eight is the most. It can't be used until some columns are taken out.",
  ]
  expect status(tab, "logs") == "Noise needed" and status(tab, "curve") == "Waiting"
}
