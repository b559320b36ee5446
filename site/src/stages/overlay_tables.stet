// The peaks and the bands while all microphones are shown, with a column for each one's level.
import fields
import extra/data_table
import ../analysis
import ../pipeline/cabin { CabinBand, SeatPeak }
import ../wording
import ./parts { PeakSpeed }

data PeakRow {
  name: Text,
  from: Int,
  rpm: F64,
  prominence: F64,
  runs: Text,
  hertz: F64,
  is_beside_gap: Bool,
}

PeakRow is fields.Fields

// Each one's field is its seat's position.
live seat_columns = List.filled_by(
  analysis.seats.size,
  seat => data_table.column(
    "{seat}",
    "{analysis.seats[seat].name}, dB",
    numeric: true,
    has_data: false,
  ),
)

pub view SeatPeakTable(cylinders: Int) {
  live rows = analysis.seat_peaks.map(found => describe_peak(found, cylinders))
  live columns = [
    data_table.column("name", "Microphone", cell_class: "wrap"),
    data_table.column("rpm", "Peak, rpm"),
    data_table.column("prominence", "Stands out, dB"),
  ]
    + @seat_columns
    + [
      data_table.column("runs", "Runs", sortable: false, numeric: true),
      data_table.column("hertz", "Firing frequency, Hz"),
    ]
  live table = data_table.table(@rows, row => "{row.from} {row.name}", @columns)

  <data_table.Table table={@table} label="Peaks" class="by-seat">
    view cell(row, field) {
      match field {
        "name" => "{row.name}"
        "rpm" => <PeakSpeed rpm={row.rpm} is_beside_gap={row.is_beside_gap}/>
        "prominence" => "{wording.fixed(row.prominence, 1)}"
        "runs" => "{row.runs}"
        "hertz" => "{wording.whole(row.hertz)}"
        else => "{seat_level(row.from, field) else ""}"
      }
    }
  </data_table.Table>
  if @table.page_count > 1 { <data_table.Footer table={@table}/> }
}

fn describe_peak(found: SeatPeak, cylinders: Int) -> PeakRow {
  PeakRow {
    name: analysis.seats[found.seat].name,
    from: found.peak.point.from,
    rpm: found.peak.point.center(),
    prominence: found.peak.prominence,
    runs: wording.runs_reaching(found.peak.point),
    hertz: found.peak.firing_hertz(cylinders),
    is_beside_gap: found.peak.is_beside_gap,
  }
}

data BandRow { from: Int, band: Text, cabin: F64? }
BandRow is fields.Fields

pub view SeatBandTable() {
  live rows = analysis.cabin_bands.map(describe_band)
  live columns = [
    data_table.column("from", "Band, rpm"),
    data_table.column("cabin", "Cabin average, dB"),
  ] + @seat_columns
  live table = data_table.table(@rows, row => "{row.from}", @columns)

  <data_table.Table table={@table} label="Bands" class="bands by-seat">
    view cell(row, field) {
      match field {
        "from" => "{row.band}"
        "cabin" => "{wording.level_or_gap(row.cabin)}"
        else => "{seat_level(row.from, field) else ""}"
      }
    }
  </data_table.Table>
  <data_table.Footer table={@table}/>
}

fn describe_band(band: CabinBand) -> BandRow {
  BandRow { from: band.average.from, band: wording.band(band.average), cabin: band.average.level() }
}

// It's none for a row or a column that's on its way out.
fn seat_level(from: Int, field: Str) -> Text? {
  band = try analysis.cabin_bands.first_where(it => it.average.from == from)
  wording.level_or_gap((try band.seats.get(try field.to_int())).level())
}
