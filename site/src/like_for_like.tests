// A change in level only says what a fix did if both curves are of the same microphones.
import random
import test_tabs { BrowserTab, css, wait }
import ./helpers/drive_m {
  at_2350, cells_n, eight_levels, eight_seats, enter_drive, noise_m, noise_with, open_m,
}
import ./helpers/page {
  compared_at, exported, keep_shown, legend, old_boom, picture_words, warnings,
}

with test_tabs

fn expect_unlike(tab: BrowserTab, before: Str, now: Str) {
  warning = "This isn't like for like, since the microphones differ. Before: {before}. Now: {now}."
  picture = picture_words(tab)
  expect old_boom(tab) == "" and not picture.contains("boomed before")
  expect warnings(tab).has(warning) and picture.contains(warning)
}

fn expect_alike(tab: BrowserTab, finding: Str) {
  picture = picture_words(tab)
  expect old_boom(tab) == finding and picture.contains(finding)
  expect not tab.screen().contains("like for like") and not picture.contains("like for like")
}

test "a kept microphone isn't judged against the cabin average, but is against a log's only one" {
  set_time_limit(120s)
  tab = open_m()
  keep_shown(tab, "Rear")
  tab.click("New drive")
  enter_drive(tab, noise_m())
  expect_unlike(tab, "Rear", "Driver, Front and Rear")
  expect exported(tab, "Export CSV").contains(",2350,82.75,71.24,73.24,87.24,87.24,-4.50\r")
  tab.type("Show", "Rear")
  expect_alike(tab, at_2350("the same"))
  enter_drive(tab, noise_with("time,Rear", it => cells_n(it)[2..]))
  expect_alike(tab, at_2350("8.0 dB quieter"))
}

test "a kept cabin average is only judged against one of the same microphones, in any order" {
  set_time_limit(120s)
  tab = open_m()
  keep_shown(tab, "Cabin average")
  tab.click("Rear")
  expect_unlike(tab, "Driver, Front and Rear", "Driver and Front")
  wait(1s)
  tab.reload()
  expect_unlike(tab, "Driver, Front and Rear", "Driver and Front")
  tab.click("Rear")
  expect_alike(tab, at_2350("the same"))
  enter_drive(tab, noise_with("time,Rear,Driver,Front", it => cells_n(it)[2..] + it.cells[..2]))
  expect_alike(tab, at_2350("6.8 dB quieter"))
}

test "the warning needs no old boom, and a cabin average of one microphone is that microphone" {
  set_time_limit(120s)
  tab = open_m()
  keep_shown(tab, "Front")
  tab.type("Show", "Driver")
  expect_unlike(tab, "Front", "Driver")
  for name in ["Driver", "Front"] { tab.click(name) }
  keep_shown(tab, "Cabin average")
  tab.click("Front")
  expect_unlike(tab, "Rear", "Front and Rear")
  tab.type("Show", "Rear")
  expect_alike(tab, at_2350("the same"))
}

test "a log's only microphone matches any single one, and no average of several" {
  set_time_limit(120s)
  only = noise_with("time,Boot", it => it.cells[2..])
  tab = open_m(only)
  tab.click("Keep as before")
  enter_drive(tab, noise_m())
  expect_unlike(tab, "a single microphone", "Driver, Front and Rear")
  tab.type("Show", "Rear")
  expect_alike(tab, at_2350("the same"))
  keep_shown(tab, "Cabin average")
  enter_drive(tab, only)
  expect_unlike(tab, "Driver, Front and Rear", "a single microphone")
}

test "a kept cabin average of one microphone keeps its name, and matches a log's only one" {
  set_time_limit(120s)
  tab = open_m()
  for name in ["Driver", "Front"] { tab.click(name) }
  sheet = exported(tab, "Export CSV")
  expect sheet.contains(",cabin_db,Rear_db\r") and sheet.contains(",2350,87.24,87.24\r")
  tab.click("Keep as before")
  wait(1s)
  tab.reload()
  enter_drive(tab, noise_with("time,Rear", it => it.cells[2..]))
  expect legend(tab).has("Before, cabin average") and warnings(tab).is_empty()
  expect_alike(tab, at_2350("the same"))
}

test "names that differ only in their case aren't alike, though the CSV still compares them" {
  set_time_limit(120s)
  tab = open_m()
  keep_shown(tab, "Rear")
  enter_drive(tab, noise_m("time,Driver,Front,rear"))
  tab.type("Show", "rear")
  expect_unlike(tab, "Rear", "rear")
  expect compared_at(tab, 2350) == "87.24,87.24,0.00"
}

test "a cabin average that was saved without its names goes by their count" {
  set_time_limit(120s)
  tab = open_m(noise_m("time,A,B,C"))
  wait(1s)
  samples = "[[[2250,70],[2350,80],[2450,70]]]"
  tab.store(
    :session,
    "before",
    """
      \{"subject": "cabin", "recordings": [{samples}, {samples}], "is_example": false}
      """,
  )
  tab.reload()
  expect_unlike(tab, "2 unnamed microphones", "A, B and C")
  tab.click("C")
  expect_alike(tab, at_2350("7.6 dB quieter"))
}

// A bold letter of the widest common font takes 0.65 of its size, on average.
test "with eight microphones kept and seven ticked, the picture has room for the whole warning" {
  set_time_limit(120s)
  last = each("Boot", "Boot_".repeat(40))
  tab = open_m(noise_with(eight_seats.replace("Boot", last), eight_levels))
  tab.click("Keep as before")
  tab.click("Driver")
  others = "Front passenger, Rear left, Rear middle, Rear right, Third row left, Third row right"
  expect_unlike(tab, "Driver, {others} and {last}", "{others} and {last}")
  lines = exported(tab, "Save picture").split_text("<text x='30' ")[1..]
  expect lines.size > 3
  for line in lines {
    size = line.cut_text("font-size='").1?.cut('\'').0.to_float() else panic("it has a size")
    words = line.cut('>').1?.cut('<').0.replace("&#39;", "'") else panic("it has words")
    expect 30.0 + 0.65 * size * F64(words.size) < 1000.0
  }

  tab.resize(360, 740)
  expect not tab.overflows_horizontally(css("html"))
}

const seats: List<Text> = ["Driver", "Front", "Rear"]

// Enters drive M with some of its columns in any order, and draws its ticks and Show. It returns
// the names of the microphones in the curve that's then compared.
fn show_some(tab: BrowserTab, edit rng: random.Rng) -> List<Text> {
  columns = rng.sample([0, 1, 2], rng.between(2, 3))
  names = columns.map(column => seats[column])
  tab.click("New drive")
  enter_drive(tab, noise_with("t,{names.join(",")}", it => columns.map(column => it.cells[column])))
  ticked = names[..rng.between(1, names.size)]
  for name in names[ticked.size..] { tab.click(name) }
  choice = rng.choice(["All microphones", "Cabin average", ticked[0]]) else panic("it has three")
  tab.type("Show", choice)
  if seats.has(choice) { [choice] } else { ticked }
}

test "whatever is kept and shown of one drive, it's either the same or not like for like" {
  set_time_limit(240s)
  var rng = random.new(each(0..4))
  tab = open_m()
  before = show_some(tab, edit rng)
  tab.click("Keep as before")
  for _ in 0..5 {
    now = show_some(tab, edit rng)
    is_alike = now.sorted() == before.sorted()

    // Front alone has no boom.
    has_boom = before != ["Front"]
    for words in [tab.screen(), picture_words(tab)] {
      expect not words.contains("quieter") and not words.contains("louder")
      expect words.contains("it's now the same") == (is_alike and has_boom)
      expect words.contains("like for like") == not is_alike
    }
  }
}
