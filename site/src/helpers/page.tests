// Works the page and reads it back, whichever recording a test gives it.
import csv
import test_tabs { BrowserTab, css, open_tab, wait }
import ../project { LogKind }

pub const offset_field = "Add to noise times, s"

pub fn open_with(noise: Str, pulses: Str) -> BrowserTab {
  tab = open_tab("/")
  tab.click("Use my own logs")
  tab.paste("Noise log", noise)
  tab.paste("Pulse log", pulses)
  tab
}

// Types in a field, and presses Enter.
pub fn enter(tab: BrowserTab, field: Str, text: Str) {
  tab.type(field, text)
  tab.press("enter")
}

pub fn go_to(tab: BrowserTab, stage: Str) { tab.click(css("[role=tab]:has(.stage-{stage})")) }

// Ends on the Clocks stage.
pub fn enter_offset(tab: BrowserTab, seconds: Str) {
  go_to(tab, "clocks")
  enter(tab, offset_field, seconds)
}

// Ends on the Curve stage. The drives' meters were started 2.5 s after their tachometers.
pub fn set_offset(tab: BrowserTab, seconds: Str = "2.5") {
  enter_offset(tab, seconds)
  go_to(tab, "curve")
}

// Types in a log, a key at a time.
pub fn type_on(tab: BrowserTab, kind: LogKind, keys: Str) {
  go_to(tab, "logs")
  tab.focus(kind.title)
  for key in keys.chars {
    tab.press(match key {
      '\n' => "enter"
      ' ' => "space"
      else => "{key}"
    })
  }
}

pub fn keep_shown(tab: BrowserTab, choice: Str) {
  tab.type("Show", choice)
  tab.click("Keep as before")
}

pub fn headline(tab: BrowserTab) -> Text { tab.texts(css("h2")).join("") }

// The sentences under the headline.
pub fn explained(tab: BrowserTab) -> Text { tab.texts(css(".finding p")).join("") }

// What the Curve stage says of the kept curve's boom.
pub fn old_boom(tab: BrowserTab) -> Text { tab.texts(css(".old-boom")).join("") }

pub fn legend(tab: BrowserTab) -> List<Text> { tab.texts(css(".legend li")) }

pub fn warnings(tab: BrowserTab) -> List<Text> { tab.texts(css(".caution")) }

// What a stage's tab says.
pub fn status(tab: BrowserTab, stage: Str) -> Text { tab.texts(css(".stage-{stage} small"))[0] }

// The file that one of the Curve stage's buttons saves.
pub fn exported(tab: BrowserTab, button: Str) -> Text {
  go_to(tab, "curve")

  // The browser drops a download that comes too soon after ten others.
  wait(2s)
  earlier = tab.downloads().size
  tab.click(button)
  tab.downloads()[earlier].text()
}

// The CSV's rows, without its heading.
pub fn csv_rows(tab: BrowserTab) -> List<List<Text>> {
  csv.rows(exported(tab, "Export CSV"), ',')[1..]
}

// The level, before_db and change_db in the band that has this center.
pub fn compared_at(tab: BrowserTab, center: Int) -> Text {
  row = csv_rows(tab).first_where(it => it[2] == "{center}") else return "no such band"
  "{row[3]},{row[row.size - 2]},{row[row.size - 1]}"
}

// The picture's lines of text, one after another, so that it doesn't matter where they break.
pub fn picture_words(tab: BrowserTab) -> Text {
  pieces = exported(tab, "Save picture").split_text("</text>")
  pieces.filter_map(piece => piece.cut_last('>').1?.replace("&#39;", "'")).join(" ")
}

// What the Pulses stage, the Curve stage and the picture each say.
pub fn pulse_warnings(tab: BrowserTab) -> List<Text> {
  shown = ["pulses", "curve"].map(stage => {
    go_to(tab, stage)
    warnings(tab).join(" ")
  })

  shown + [picture_words(tab)]
}
