// The three ways to take the curve away.
import csv
import icons { Icon }
import widgets/toasts
import ../analysis
import ../exports/picture { Kept, Words }
import ../exports/sheet
import ../keeping
import ../pipeline/curve { Point }
import ../session
import ../warnings
import ../wording

pub view ExportButtons(title: Str) {
  <div class="row">
    <button class="ghost" on.click={copy_table()}>
      <Icon name={icons.clipboard}/>"Copy table"
    </button>
    <button class="ghost" on.click={download_picture(title)}>
      <Icon name={icons.image}/>"Save picture"
    </button>
    <button class="primary" on.click={download_sheet()}>
      <Icon name={icons.download}/>"Export CSV"
    </button>
  </div>
}

// Tabs make a spreadsheet paste it into separate cells.
action copy_table() {
  skip if running

  if await Clipboard.write(write_sheet('\t')) {
    toasts.show("The table is ready to paste into a spreadsheet.", kind: :success)
  } else {
    toasts.show("This browser wouldn't copy it. Export the CSV instead.", kind: :error)
  }
}

fn download_sheet() {
  text = write_sheet(',')
  Files.download(Files.from_bytes("noise-by-speed.csv", "text/csv", text))
}

fn write_sheet(separator: csv.Separator) -> Text {
  kept: [Point]? = if keeping.kept is none { none } else { analysis.kept_points }
  sheet.write(analysis.shown, analysis.peaks, kept, separator)
}

fn download_picture(title: Str) {
  unticked =
    analysis.every_seat.filter(seat => not session.project.selection.is_ticked(seat.column))
  words = Words {
    title,
    caption: caption(),
    warnings: warnings.under_picture_title,
    corner: warnings.in_picture_corner.join(" "),
    left_out: unticked.map(it => it.name),
  }

  kept = keeping.kept.map(it => Kept {
    name: it.name(),
    points: analysis.kept_points,
    finding: analysis.old_boom.map(wording.old_boom),
  })

  text = picture.draw(analysis.shown, analysis.peaks, kept, words)
  Files.download(Files.from_bytes("noise-by-speed.svg", "image/svg+xml", text))
}

// Says how the curve was made, for a reader who can't see the page.
fn caption() -> Text {
  numbers = analysis.accepted.map(run => run.number)
  odd = analysis.accepted.filter(run => run.verdict is not :comparable).map(run => run.number)
  noun = if numbers.size == 1 { "Run" } else { "Runs" }
  width = session.project.settings.band_width
  var sentences: List<Text> = [
    "{noun} {wording.list(numbers)} of {analysis.runs.size}, in bands of {width} rpm.",
    "Clock offset {wording.seconds(analysis.offset, 2)} s, {analysis.offset_origin}.",
  ]

  if not odd.is_empty() { sentences.push("Not comparable: {wording.list(odd)}.") }
  if session.project.uses_example() {
    sentences.push("Made-up example data.")
  } else if keeping.kept is some(kept) and kept.is_example {
    sentences.push("Before is made-up example data.")
  }

  sentences.join(" ")
}
