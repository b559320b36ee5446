// The curve in numbers: its peaks, and every band.
import fields
import extra/data_table
import ../analysis
import ../pipeline/curve { Point }
import ../pipeline/peaks { Peak }
import ../session
import ../wording
import ./overlay_tables { SeatPeakTable }
import ./parts { PeakSpeed }

data PeakRow {
  rpm: F64,
  level: F64,
  prominence: F64,
  spread: Text,
  runs: Text,
  hertz: F64,
  is_beside_gap: Bool,
}

PeakRow is fields.Fields

const peak_columns = [
  data_table.column("rpm", "Peak, rpm"),
  data_table.column("level", "Level, dB"),
  data_table.column("prominence", "Stands out, dB"),
  data_table.column("spread", "Spread, dB", sortable: false, numeric: true),
  data_table.column("runs", "Runs", sortable: false, numeric: true),
  data_table.column("hertz", "Firing frequency, Hz"),
]

pub view Peaks() {
  live cylinders = session.project.settings.cylinders

  <section class="peaks">
    <header>
      <h3>"Peaks"</h3>
      <label>
        "Four-stroke cylinders"
        <select
          aria-label="Four-stroke cylinders"
          value={@cylinders}
          on.change={session.adjust(it => it.cylinders = value)}
        >
          for count in 1..=16 { <option value={count}>"{count}"</option> }
        </select>
      </label>
    </header>
    if analysis.is_overlaid {
      <SeatPeakTable cylinders={@cylinders}/>
    } else {
      <PeakTable cylinders={@cylinders}/>
    }
  </section>
}

view PeakTable(cylinders: Int) {
  live rows = analysis.peaks.map(peak => describe_peak(peak, cylinders))
  live table = data_table.table(@rows, row => "{row.rpm}", peak_columns)

  <data_table.Table table={@table} label="Peaks">
    view cell(row, field) {
      match field {
        "rpm" => <PeakSpeed rpm={row.rpm} is_beside_gap={row.is_beside_gap}/>
        "level" => "{wording.fixed(row.level, 1)}"
        "prominence" => "{wording.fixed(row.prominence, 1)}"
        "hertz" => "{wording.whole(row.hertz)}"
        else => "{@table.cell_text(row, field)}"
      }
    }
  </data_table.Table>
  if @table.page_count > 1 { <data_table.Footer table={@table}/> }
}

fn describe_peak(peak: Peak, cylinders: Int) -> PeakRow {
  PeakRow {
    rpm: peak.point.center(),
    level: peak.level,
    prominence: peak.prominence,
    spread: peak.point.average.map(wording.spread) else "",
    runs: wording.runs_reaching(peak.point),
    hertz: peak.firing_hertz(cylinders),
    is_beside_gap: peak.is_beside_gap,
  }
}

data BandRow {
  from: Int,
  band: Text,
  level: F64?,
  spread: Text,
  deviation: F64?,
  runs: Text,
  samples: Int,
}

BandRow is fields.Fields

const band_columns = [
  data_table.column("from", "Band, rpm"),
  data_table.column("level", "Level, dB"),
  data_table.column("spread", "Spread, dB", sortable: false, numeric: true),
  data_table.column("deviation", "Standard deviation, dB"),
  data_table.column("runs", "Runs", sortable: false, numeric: true),
  data_table.column("samples", "Samples"),
]

pub view BandTable() {
  live rows = analysis.points.map(describe_band)
  live table = data_table.table(@rows, row => "{row.from}", band_columns)

  <data_table.Table table={@table} label="Bands" class="bands">
    view cell(row, field) {
      match field {
        "from" => "{row.band}"
        "level" => "{wording.level_or_gap(row.level)}"
        "deviation" => "{row.deviation.map(deviation => wording.fixed(deviation, 2)) else ""}"
        else => "{@table.cell_text(row, field)}"
      }
    }
  </data_table.Table>
  <data_table.Footer table={@table}/>
}

fn describe_band(point: Point) -> BandRow {
  BandRow {
    from: point.from,
    band: wording.band(point),
    level: point.level(),
    spread: point.average.map(wording.spread) else "",
    deviation: point.average?.deviation,
    runs: wording.runs_reaching(point),
    samples: point.sample_count(),
  }
}
