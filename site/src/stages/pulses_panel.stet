// Stage 2, which shows what was mended in the pulse log, and each repair close up.
import fields
import extra/data_table
import ../analysis
import ../chart/plot { Key, Legend, Plot }
import ../chart/series
import ../pipeline/pulses { Fault, Repair }
import ../pipeline/units { seconds }
import ../warnings
import ../wording
import ./parts { Heading, Warnings }
import ./repair_view { RepairCloseUp }

data RepairRow { index: Int, time: F64, fault: Text, remedy: Text }
RepairRow is fields.Fields

const columns = [
  data_table.column("time", "Time, s"),
  data_table.column("fault", "Fault"),
  data_table.column("remedy", "Remedy", sortable: false),
]

pub view PulsesPanel() {
  var chosen = 0
  live repairs = analysis.mended.repairs
  live rows = List.filled_by(@repairs.size, index => describe(index, @repairs[index]))
  live table = data_table.table(@rows, row => "{row.index}", columns, is_paged: false)

  <Heading title={finding(@repairs, analysis.jumps.size)}>
    "Each gap is compared with the twenty around it. A pulse that comes too soon is removed, and "
    "up to {pulses.most_missed} missed in a row are filled in. A longer silence is left unknown."
  </Heading>
  <Warnings given={warnings.on_pulses}/>
  <Overview chosen={@repairs.get(@chosen)}/>
  if @repairs.get(@chosen) is some(repair) {
    <div class="halves">
      <data_table.Table table={@table} label="Repairs" class="repairs" cards={false}>
        view cell(row, field) {
          if field == "time" {
            <button
              class="link row-link"
              aria-current={if row.index == @chosen { "true" } else { none }}
              on.click={@chosen = row.index}
            >
              {wording.fixed(row.time, 3)}
            </button>
          } else {
            "{@table.cell_text(row, field)}"
          }
        }
      </data_table.Table>
      <RepairCloseUp repair={repair}/>
    </div>
  }
}

view Overview(chosen: Repair?) {
  live mended = series.pulse_rate(analysis.mended.pulses)
  live logged = series.logged_rate(analysis.pulse_log.rows)
  live frame = series.pulse_frame(@mended)

  <div class="charts overview">
    <Plot
      frame={@frame}
      label="Pulse rate against time"
      x_title="Tachometer time, s"
      y_title="Pulses a second"
    >
      <path class="logged" d={@frame.line(@logged)}/>
      <path class="speed" d={@frame.line(@mended)}/>
      if chosen is some(repair) {
        <path class="cursor" d={@frame.upright(seconds(repair.to))}/>
      }
    </Plot>
    <Legend>
      <Key mark="speed">"Mended"</Key>
      <Key mark="logged">"As logged"</Key>
    </Legend>
  </div>
}

fn finding(repairs: [Repair], jumps: Int) -> Text {
  counts = [
    (jumps, "jump in speed left unexplained", "jumps in speed left unexplained"),
    (repairs.sum(repair => repair.restored()), "missed pulse restored", "missed pulses restored"),
    (repairs.sum(repair => repair.removed()), "double removed", "doubles removed"),
    (repairs.count(repair => repair.fault is :dropout), "dropout left open", "dropouts left open"),
  ]

  found = counts.filter(it => it.0 > 0).map(((count, one, many)) => count.with_noun(one, many))
  if found.is_empty() { "No pulse needed mending" } else { found.join(", ") }
}

fn describe(index: Int, repair: Repair) -> RepairRow {
  (fault, remedy) = match repair.fault {
    :doubled => ("Doubled", "Removed")
    :missed(count) => ("Missed", "{count} restored")
    :dropout => ("Dropout", "{wording.seconds(repair.to - repair.from, 2)} s left unknown")
  }

  RepairRow { index, time: seconds(repair.to), fault, remedy }
}
