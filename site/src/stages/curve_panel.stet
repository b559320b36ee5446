// Stage 6, which is the result.
import ../analysis
import ../session
import ../warnings
import ../wording
import ./curve_chart { CurveChart }
import ./curve_tables { Bands, Peaks }
import ./export_buttons { ExportButtons }
import ./keeping_controls { KeepingControls }
import ./microphone_controls { MicrophoneControls }
import ./parts { Heading, Slider, Warnings }
import ./run_table { RunSwitch }

pub view CurvePanel() {
  <div class="panel-top">
    <Heading title={finding()}>{explanation()}</Heading>
    if not analysis.shown.points.is_empty() { <ExportButtons title={finding()}/> }
  </div>
  if not analysis.shown.points.is_empty() {
    if analysis.old_boom is some(boom) { <p class="old-boom">{wording.old_boom(boom)}</p> }
    <Warnings given={warnings.under_headline}/>
  }

  <Warnings given={warnings.over_curve}/>
  <div class="workspace">
    <div class="charts">
      if analysis.accepted.is_empty() {
        <p class="blocked muted">"Tick a run to draw its curve."</p>
      } else if analysis.shown.points.is_empty() {
        <p class="blocked muted">"Tick other microphones or runs, or change what's shown."</p>
      } else {
        <CurveChart/>
      }

      <KeepingControls/>
    </div>
    <CurveControls/>
  </div>

  // These come after the controls, so that ticking a run doesn't move its box.
  <Warnings given={warnings.under_curve}/>
  if not analysis.peaks.is_empty() { <Peaks/> }
  if not analysis.shown.points.is_empty() { <AllBands/> }
}

view AllBands() {
  var is_open = false

  <button class="link disclosure" aria-expanded={@is_open} on.click={@is_open = not @is_open}>
    if @is_open {
      "Hide the bands"
    } else {
      "Show all {analysis.shown.points.size.with_noun("band", "bands")}"
    }
  </button>
  if @is_open { <Bands/> }
}

view CurveControls() {
  live settings = session.project.settings

  <div class="controls">
    if not analysis.every_seat.is_empty() { <MicrophoneControls/> }
    <Slider
      label="Band width"
      shown="{@settings.band_width} rpm"
      hint="{count_bands()}. Wider bands are smoother, but flatten a narrow boom."
      min="10"
      max="500"
      step="5"
      value={@settings.band_width}
      on.input={session.adjust(it => it.band_width = value)}
    />
    <Slider
      label="Least peak"
      shown="{wording.fixed(@settings.least_prominence, 1)} dB"
      hint="How far the curve has to fall on both sides of a peak."
      min="0.5"
      max="10"
      step="0.5"
      value={@settings.least_prominence}
      on.input={session.adjust(it => it.least_prominence = value)}
    />
    <div class="run-switches" role="group" aria-labelledby="run-switches">
      <span id="run-switches">"Runs in the average"</span>
      for run in analysis.runs { <RunSwitch run={run}/> }
    </div>
  </div>
}

fn count_bands() -> Text {
  gaps = analysis.shown.empty_bands().size
  empty = if gaps == 0 { "none" } else { gaps.with_commas() }
  "{analysis.shown.points.size.with_noun("band", "bands")}, {empty} empty"
}

fn finding() -> Text {
  if analysis.accepted.is_empty() { return "No run is accepted" }
  if analysis.shown.points.is_empty() {
    return "There are no samples {place() else "at the ticked microphones"}"
  }

  boom = analysis.peaks.first() else return "No boom stands out{place().map(it => " {it}") else ""}"
  "The cabin booms at {wording.whole(boom.point.center())} rpm{place().map(it => ", {it}") else ""}"
}

// Where the finding is, if there are several microphones. With all shown, that's where the boom is.
fn place() -> Text? {
  if analysis.shown.is_overlaid() { return "at {try analysis.peaks.first()?.microphone}" }
  match analysis.shown.subject {
    :only_microphone => none
    :microphone(name) => "at {name}"
    :cabin(_) | :unnamed_cabin(_) => "in the cabin average"
  }
}

fn explanation() -> Text {
  if analysis.shown.points.is_empty() {
    return "The curve is the average of the runs that are ticked."
  }

  runs = analysis.accepted.size.with_noun("run", "runs")
  boom = analysis.peaks.first() else {
    least = wording.fixed(session.project.settings.least_prominence, 1)
    anywhere = if analysis.shown.is_overlaid() { " at any ticked microphone" } else { "" }
    return "In the average of {runs}, nothing rises {least} dB above its surroundings{anywhere}."
  }

  (level, prominence) = (wording.fixed(boom.level, 1), wording.fixed(boom.prominence, 1))
  rank = if analysis.peaks.size > 1 {
    " It's the most prominent of {analysis.peaks.size} peaks."
  } else {
    ""
  }

  subject = if boom.point.lacks_a_run() {
    "Measured in only {wording.runs_reaching(boom.point)} runs, it"
  } else {
    "The average of {runs}"
  }

  "{subject} reaches {level} dB there, and stands {prominence} dB above its surroundings.{rank}"
}
