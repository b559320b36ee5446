// The curve as a table for a spreadsheet, with a row for each band.
import csv
import ../pipeline/cabin { CabinBand }
import ../pipeline/curve { Point }
import ../pipeline/kept { change, level_beside }
import ../pipeline/peaks { Peak }
import ../wording

const band_headings: List<Text> = ["from_rpm", "to_rpm", "center_rpm"]

const headings: List<Text> = band_headings + [
  "level_db", "lowest_db", "highest_db", "std_dev_db", "runs", "samples", "peak_rank",
  "peak_prominence_db",
]

// A gap keeps its row and has empty cells, so that a spreadsheet's chart breaks there too. `kept`
// is the "before" curve, if there is one.
pub fn write(points: [Point], peaks: [Peak], kept: [Point]?, separator: csv.Separator) -> Text {
  // Every cell is a number or one of our own headings, so none can run as a formula.
  var writer = csv.Writer.for_programs(separator)
  run_headings = if points.first() is some(first) {
    first.runs.map(run => "run_{run.run_number}_db")
  } else {
    []
  }

  writer.write_row(headings + run_headings + before_headings(kept))
  for point in points {
    writer.write_row(cells(point, peaks) + before_cells(point, kept))
  }

  writer.take_text()
}

// The cabin average, beside the level at each of the microphones that have these names.
pub fn write_overlay(
  bands: [CabinBand],
  names: [Text],
  kept: [Point]?,
  separator: csv.Separator,
) -> Text {
  // The names come from the log, so they mustn't run as formulas.
  var writer = csv.Writer.for_people(separator)
  writer.write_row(
    band_headings + ["cabin_db"] + names.map(name => "{name}_db") + before_headings(kept)
  )
  heading = writer.take_text()

  // That writer quotes any row that has a minus sign, and a change is to be a plain number.
  if kept is not none { writer = csv.Writer.for_programs(separator) }
  for band in bands {
    writer.write_row(
      band_cells(band.average) + band.levels().map(decibels) + before_cells(band.average, kept)
    )
  }

  heading + writer.take_text()
}

fn band_cells(point: Point) -> List<Text> { ["{point.from}", "{point.to}", "{point.center()}"] }

fn cells(point: Point, peaks: [Peak]) -> List<Text> {
  rank = peaks.find_where(peak => peak.point.from == point.from)
  own: List<Text> = [
    decibels(point.level()),
    decibels(point.average?.lowest),
    decibels(point.average?.highest),
    decibels(point.average?.deviation),
    "{point.run_count()}",
    "{point.sample_count()}",
    rank.map(index => "{index + 1}") else "",
    decibels(rank.map(index => peaks[index].prominence)),
  ]

  band_cells(point) + own + point.runs.map(run => decibels(run.level))
}

fn before_headings(kept: [Point]?) -> List<Text> {
  if kept is none { [] } else { ["before_db", "change_db"] }
}

fn before_cells(point: Point, kept: [Point]?) -> List<Text> {
  points = kept else return []
  [decibels(level_beside(points, point)), decibels(change(point, points))]
}

fn decibels(level: F64?) -> Text { level.map(known => wording.fixed(known, 2)) else "" }
