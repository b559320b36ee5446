// The list of runs, with a box to tick for each one that's to be averaged.
import fields
import extra/data_table
import ../analysis
import ../pipeline/runs { Run }
import ../pipeline/units { seconds }
import ../session
import ../wording
import ./parts { RunBadge }

data RunRow { number: Int, verdict: Text, start: F64, from: Int, to: Int, rate: Int, samples: Int }
RunRow is fields.Fields

const columns = [
  data_table.column("number", "Averaged", cell_class: "card-top"),
  data_table.column("verdict", "Verdict"),
  data_table.column("start", "Starts, s"),
  data_table.column("from", "From, rpm"),
  data_table.column("to", "To, rpm"),
  data_table.column("rate", "Rate, rpm/s"),
  data_table.column("samples", "Samples"),
]

pub view RunTable() {
  live rows = analysis.runs.map(describe)
  live table = data_table.table(@rows, row => "{row.number}", columns)

  <data_table.Table table={@table} label="Runs" class="runs">
    view cell(row, field) {
      run = analysis.runs.get(row.number - 1) else return
      match field {
        "number" => <RunSwitch run={run}/>
        "verdict" => <span
          class="status"
          class.success={run.verdict is :comparable}
          class.warning={run.verdict is not :comparable}
        >
          {row.verdict}
        </span>
        "start" => "{wording.fixed(row.start, 1)}"
        "from" => "{row.from.with_commas()}"
        "to" => "{row.to.with_commas()}"
        else => "{@table.cell_text(row, field)}"
      }
    }
  </data_table.Table>
  if @table.page_count > 1 { <data_table.Footer table={@table}/> }
}

pub view RunSwitch(run: Run) {
  <label class="run-switch">
    <input
      type="checkbox"
      aria-label="Average run {run.number}"
      checked={run.is_accepted}
      disabled={run.samples.is_empty()}
      on.change={session.choose(run.sweep, checked)}
    />
    <RunBadge run={run}/>
  </label>
}

fn describe(run: Run) -> RunRow {
  RunRow {
    number: run.number,
    verdict: wording.verdict(run),
    start: seconds(run.sweep.start().time),
    from: run.sweep.start().rpm,
    to: run.sweep.end().rpm,
    rate: runs.rate(run.sweep),
    samples: run.samples.size,
  }
}
