// The curve in numbers: its peaks, and every band. While the microphones are laid over each other,
// each has a column for its level, in place of those that describe one curve.
import fields
import extra/data_table { Column, column }
import ../analysis
import ../pipeline/curve { Point }
import ../pipeline/peaks { Peak }
import ../session
import ../wording

data PeakRow {
  microphone: Text,
  from: Int,
  rpm: F64,
  level: F64,
  prominence: F64,
  spread: Text,
  runs: Text,
  hertz: F64,
  is_beside_gap: Bool,
}

PeakRow is fields.Fields

data BandRow {
  from: Int,
  band: Text,
  level: F64?,
  spread: Text,
  deviation: F64?,
  runs: Text,
  samples: Int,
}

BandRow is fields.Fields

const band_column = column("from", "Band, rpm")
const rpm_column = column("rpm", "Peak, rpm")
const level_column = column("level", "Level, dB")
const prominence_column = column("prominence", "Stands out, dB")
const spread_column = column("spread", "Spread, dB", sortable: false, numeric: true)
const runs_column = column("runs", "Runs", sortable: false, numeric: true)
const hertz_column = column("hertz", "Firing frequency, Hz")

// A table starts afresh when its `kind` changes, since it may be sorted by a column that has gone.
data Columns { kind: Literal, of_peaks: List<Column>, of_bands: List<Column> }

const one_curve = Columns {
  kind: "one-curve",
  of_peaks: [rpm_column, level_column, prominence_column, spread_column, runs_column, hertz_column],
  of_bands: [
    band_column,
    level_column,
    spread_column,
    column("deviation", "Standard deviation, dB"),
    runs_column,
    column("samples", "Samples"),
  ],
}

live columns = if analysis.shown.overlay is some(overlay) {
  by_seat(overlay.names())
} else {
  one_curve
}

// The field of a seat's column is its position.
fn by_seat(names: [Text]) -> Columns {
  seats = List.filled_by(
    names.size,
    seat => column("{seat}", "{names[seat]}, dB", numeric: true, has_data: false),
  )
  Columns {
    kind: "by-seat",
    of_peaks: [
      column("microphone", "Microphone", cell_class: "wrap"),
      rpm_column,
      prominence_column,
    ]
      + seats
      + [runs_column, hertz_column],
    of_bands: [band_column, column("level", "Cabin average, dB")] + seats,
  }
}

pub view Peaks() {
  live cylinders = session.project.settings.cylinders

  <section class="peaks">
    <header>
      <h3>"Peaks"</h3>
      <label>
        "Four-stroke cylinders"
        <select
          aria-label="Four-stroke cylinders"
          value={@cylinders}
          on.change={session.adjust(it => it.cylinders = value)}
        >
          for count in 1..=16 { <option value={count}>"{count}"</option> }
        </select>
      </label>
    </header>
    <PeakTable key={@columns.kind} cylinders={@cylinders}/>
  </section>
}

view PeakTable(cylinders: Int) {
  live rows = analysis.peaks.map(peak => describe_peak(peak, cylinders))
  live table = data_table.table(@rows, row => "{row.from} {row.microphone}", @columns.of_peaks)

  <data_table.Table table={@table} label="Peaks" class={@columns.kind}>
    view cell(row, field) {
      match field {
        "rpm" => {
          if row.is_beside_gap { <span class="badge warning">"Beside a gap"</span> " " }
          <b>{wording.whole(row.rpm)}</b>
        }
        "level" => "{wording.fixed(row.level, 1)}"
        "prominence" => "{wording.fixed(row.prominence, 1)}"
        "hertz" => "{wording.whole(row.hertz)}"
        "microphone" | "spread" | "runs" => "{@table.cell_text(row, field)}"
        else => "{seat_level(row.from, field) else ""}"
      }
    }
  </data_table.Table>
  if @table.page_count > 1 { <data_table.Footer table={@table}/> }
}

fn describe_peak(peak: Peak, cylinders: Int) -> PeakRow {
  PeakRow {
    microphone: peak.microphone else "",
    from: peak.point.from,
    rpm: peak.point.center(),
    level: peak.level,
    prominence: peak.prominence,
    spread: peak.point.average.map(wording.spread) else "",
    runs: wording.runs_reaching(peak.point),
    hertz: peak.firing_hertz(cylinders),
    is_beside_gap: peak.is_beside_gap,
  }
}

pub view Bands() {
  <BandTable key={@columns.kind}/>
}

view BandTable() {
  live rows = analysis.shown.points.map(describe_band)
  live table = data_table.table(@rows, row => "{row.from}", @columns.of_bands)

  <data_table.Table table={@table} label="Bands" class="bands {@columns.kind}">
    view cell(row, field) {
      match field {
        "from" => "{row.band}"
        "level" => "{wording.level_or_gap(row.level)}"
        "deviation" => "{row.deviation.map(deviation => wording.fixed(deviation, 2)) else ""}"
        "spread" | "runs" | "samples" => "{@table.cell_text(row, field)}"
        else => "{seat_level(row.from, field) else ""}"
      }
    }
  </data_table.Table>
  <data_table.Footer table={@table}/>
}

fn describe_band(point: Point) -> BandRow {
  BandRow {
    from: point.from,
    band: wording.band(point),
    level: point.level(),
    spread: point.average.map(wording.spread) else "",
    deviation: point.average?.deviation,
    runs: wording.runs_reaching(point),
    samples: point.sample_count(),
  }
}

// It's none for a row or a column that's on its way out.
fn seat_level(from: Int, field: Str) -> Text? {
  if analysis.shown.overlay is not some(overlay) { return none }
  band = try overlay.band_from(from)
  wording.level_or_gap((try band.seats.get(try field.to_int())).level())
}
