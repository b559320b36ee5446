// The curve as a table for a spreadsheet, with a row for each band.
import csv
import ../pipeline/curve { Point }
import ../pipeline/kept { change, level_beside }
import ../pipeline/peaks { Peak }
import ../pipeline/shown { Overlay, ShownCurve }
import ../wording

const band_headings: List<Text> = ["from_rpm", "to_rpm", "center_rpm"]

const curve_headings: List<Text> = [
  "level_db", "lowest_db", "highest_db", "std_dev_db", "runs", "samples", "peak_rank",
  "peak_prominence_db",
]

// The columns between a band's own and the kept curve's, with a row for each point that's shown.
data Levels { headings: List<Text>, rows: List<List<Text>> }

// A gap keeps its row and has empty cells, so that a spreadsheet's chart breaks there too.
pub fn write(shown: ShownCurve, peaks: [Peak], kept: [Point]?, separator: csv.Separator) -> Text {
  levels = if shown.overlay is some(overlay) {
    of_overlay(overlay)
  } else {
    of_curve(shown.points, peaks)
  }

  // A microphone's name comes from the log, so it mustn't run as a formula.
  var heading = csv.Writer.for_people(separator)
  heading.write_row(band_headings + levels.headings + kept_headings(kept))

  var rows = row_writer(shown, kept, separator)
  for index, point in shown.points {
    rows.write_row(band_cells(point) + levels.rows[index] + kept_cells(point, kept))
  }

  heading.take_text() + rows.take_text()
}

// The rows hold only numbers, so they need no guard against formulas, and a change below zero is to
// be a plain number. But an overlay was exported with that guard before a curve could be kept, and
// it quotes every cell of a row that has a minus sign. So that one export keeps it, to stay the
// same to the byte for whatever reads it.
fn row_writer(shown: ShownCurve, kept: [Point]?, separator: csv.Separator) -> csv.Writer {
  if shown.is_overlaid() and kept is none { return csv.Writer.for_people(separator) }
  csv.Writer.for_programs(separator)
}

fn of_curve(points: [Point], peaks: [Peak]) -> Levels {
  run_headings = if points.first() is some(first) {
    first.runs.map(run => "run_{run.run_number}_db")
  } else {
    []
  }

  Levels {
    headings: curve_headings + run_headings,
    rows: points.map(point => curve_cells(point, peaks)),
  }
}

// The cabin average, beside the level at each microphone.
fn of_overlay(overlay: Overlay) -> Levels {
  Levels {
    headings: [Text("cabin_db")] + overlay.names().map(name => "{name}_db"),
    rows: overlay.bands.map(band => band.levels().map(decibels)),
  }
}

fn band_cells(point: Point) -> List<Text> { ["{point.from}", "{point.to}", "{point.center()}"] }

fn curve_cells(point: Point, peaks: [Peak]) -> List<Text> {
  rank = peaks.find_where(peak => peak.point.from == point.from)
  own: List<Text> = [
    decibels(point.level()),
    decibels(point.average?.lowest),
    decibels(point.average?.highest),
    decibels(point.average?.deviation),
    "{point.run_count()}",
    "{point.sample_count()}",
    rank.map(index => "{index + 1}") else "",
    decibels(rank.map(index => peaks[index].prominence)),
  ]

  own + point.runs.map(run => decibels(run.level))
}

fn kept_headings(kept: [Point]?) -> List<Text> {
  if kept is none { [] } else { ["before_db", "change_db"] }
}

fn kept_cells(point: Point, kept: [Point]?) -> List<Text> {
  points = kept else return []
  [decibels(level_beside(points, point)), decibels(change(point, points))]
}

fn decibels(level: F64?) -> Text { level.map(known => wording.fixed(known, 2)) else "" }
