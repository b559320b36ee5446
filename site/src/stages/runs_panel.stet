// Stage 5, where the rising sweeps are compared, and accepted or rejected.
import ../analysis
import ../chart/frame { Dot }
import ../chart/plot { Key, Legend, Pin, Plot }
import ../chart/series
import ../pipeline/runs { Run }
import ../pipeline/units { seconds }
import ../session
import ../warnings
import ./parts { Heading, RunBadge, Slider, Warnings }
import ./run_table { RunTable }

pub view RunsPanel() {
  live settings = session.project.settings

  <Heading title={finding()}>
    "Runs that hesitate, bend or climb at an unusual rate are left out, unless you tick them. "
    "If the pulses are sound or mended, and timed to 0.1 ms or finer, no sample is used from a "
    "slowdown that lasts 0.5 s and loses 100 rpm. Smoothing can hide a smaller one."
  </Heading>
  <Warnings given={warnings.on_runs}/>
  <div class="workspace">
    <div class="side-by-side">
      <Timeline/>
      <Ramps/>
    </div>
    <div class="controls">
      <Slider
        label="Rate tolerance"
        shown="±{@settings.tolerance}%"
        hint="How far a run's rate of climb may be from the median run's."
        min="5"
        max="100"
        step="5"
        value={@settings.tolerance}
        on.input={session.adjust(it => it.tolerance = value)}
      />
      <Slider
        label="Least rise"
        shown="{@settings.least_rise.with_commas()} rpm"
        hint="Anything smaller is a blip of the throttle, and not a run."
        min="100"
        max="5000"
        step="100"
        value={@settings.least_rise}
        on.input={session.adjust(it => it.least_rise = value)}
      />
      <button disabled={session.project.choices.is_empty()} on.click={session.forget_choices()}>
        "Go back to the suggested runs"
      </button>
    </div>
  </div>
  if not analysis.runs.is_empty() { <RunTable/> }
}

// The whole drive, with each sample that was kept marked on it.
view Timeline() {
  live speed = series.speed(analysis.trace.readings)
  live frame = series.frame_for(@speed, headroom: 0.18)

  <div class="charts">
    <Plot
      frame={@frame}
      label="The runs in the drive"
      x_title="Tachometer time, s"
      y_title="Engine speed, rpm"
    >
      <path class="unused" d={@frame.line(@speed)}/>
      for run in analysis.runs {
        <path
          class="samples hue-of-{run.number % 8}"
          class.rejected={not run.is_accepted}
          data-run={run.number}
          d={@frame.dots(run.samples.map(sample => Dot {
            x: seconds(sample.time),
            y: F64(sample.rpm),
          }))}
        />
      }

      view labels() {
        for run in analysis.runs {
          top = run.sweep.end()
          <Pin class="above" frame={@frame} at={Dot { x: seconds(top.time), y: F64(top.rpm) }}>
            <RunBadge run={run}/>
          </Pin>
        }
      }
    </Plot>
    <Legend>
      <Key mark="samples">"Samples kept"</Key>
      <Key mark="unused">"Not used"</Key>
    </Legend>
  </div>
}

// The runs laid over each other from their starts, which shows the odd ones out.
view Ramps() {
  live frame = series.frame_for(analysis.runs.flat_map(ramp), headroom: 0.18)

  <Plot
    frame={@frame}
    label="The runs laid over each other"
    x_title="Time into the run, s"
    y_title="Laid over each other, rpm"
  >
    for run in analysis.runs {
      <path
        class="ramp hue-of-{run.number % 8}"
        class.rejected={not run.is_accepted}
        data-run={run.number}
        d={@frame.line(ramp(run))}
      />
    }
  </Plot>
}

fn ramp(run: Run) -> List<Dot?> {
  series.speed(run.sweep.readings, zero: run.sweep.start().time)
}

fn finding() -> Text {
  if analysis.runs.is_empty() { return "No rising sweep was found" }
  "Averaging {analysis.accepted.size} of {analysis.runs.size.with_noun("run", "runs")}"
}
