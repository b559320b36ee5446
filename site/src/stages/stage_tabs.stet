// The row of stages, each with a few words about its result, and the chosen stage's panel.
import widgets/tabs
import ./thumbnails { Thumbnail }
import ../analysis
import ../obstacles { Obstacle }
import ../session { Stage }
import ../warnings
import ../wording
import ./clocks_panel { ClocksPanel }
import ./curve_panel { CurvePanel }
import ./keeping_controls { KeepingControls }
import ./logs_panel { LogsPanel }
import ./parts { Blocked, Warnings }
import ./pulses_panel { PulsesPanel }
import ./runs_panel { RunsPanel }
import ./speed_panel { SpeedPanel }

pub view Stages() {
  <tabs.Tabs
    id="stages"
    class="stages"
    aria-label="Stages"
    items={Stage.all}
    selected={session.stage}
    on.select={session.show(value)}
  >
    view label(stage) {
      <span class="stage stage-{stage.name}" class.waiting={blocking(stage) is not none}>
        <b><i>{Int(stage) + 1}</i>{stage.title}</b>
        <Thumbnail stage={stage} is_waiting={blocking(stage) is not none}/>
        <small>
          {if blocking(stage) is none { status(stage) } else { "Waiting" }}
        </small>
      </span>
    }
  </tabs.Tabs>
  <tabs.Panel id="stages" class="panel">
    if blocking(session.stage) is some(obstacle) {
      if session.stage is :curve { <Warnings given={warnings.without_curve}/> }
      <Blocked obstacle={obstacle}/>
      if session.stage is :curve { <KeepingControls/> }
    } else {
      match session.stage {
        :logs => <LogsPanel/>
        :pulses => <PulsesPanel/>
        :speed => <SpeedPanel/>
        :clocks => <ClocksPanel/>
        :runs => <RunsPanel/>
        :curve => <CurvePanel/>
      }
    }
  </tabs.Panel>
}

fn blocking(stage: Stage) -> Obstacle? {
  obstacle = try analysis.obstacle
  if Int(stage) >= Int(obstacle.blocks) { obstacle } else { none }
}

fn status(stage: Stage) -> Text {
  match stage {
    :logs => logs_status()
    :pulses => pulses_status()
    :speed => analysis.fastest_rpm.map(rpm => "Up to {rpm.with_commas()} rpm") else "No speed"
    :clocks => "{wording.seconds(analysis.offset, 2)} s, {analysis.offset_origin}"
    :runs => "{analysis.accepted.size} of {analysis.runs.size} accepted"
    :curve => curve_status()
  }
}

fn pulses_status() -> Text {
  faults = analysis.mended.repairs.size + analysis.jumps.size
  "{faults.with_noun("fault", "faults")} found"
}

fn curve_status() -> Text {
  if analysis.accepted.is_empty() { return "No run accepted" }
  boom = analysis.peaks.first() else return "No boom"
  "Boom at {wording.whole(boom.point.center())} rpm"
}

fn logs_status() -> Text {
  (noise, pulses) = (analysis.noise_log, analysis.pulse_log)
  skipped = noise.flaws.unreadable_lines.size + pulses.flaws.unreadable_lines.size
  if noise.rows.is_empty() and pulses.rows.is_empty() { return "Both needed" }
  if noise.rows.is_empty() { return "Noise needed" }
  if pulses.rows.is_empty() { return "Pulses needed" }
  if skipped > 0 { "{skipped.with_noun("line", "lines")} skipped" } else { "Both read" }
}
