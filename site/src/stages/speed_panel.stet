// Stage 3, which shows the engine's speed through the drive.
import ../analysis
import ../chart/plot { Plot }
import ../chart/series
import ../session
import ../warnings
import ../wording
import ./parts { Blocked, Heading, PulsesPerTurnField, Slider, Warnings }

pub view SpeedPanel() {
  // Moving Smoothing never sets the clock offset, or drops one that was set.
  claim session.set_offset never called
    and session.set_source never called
    and session.replace_project never called
    and session.offer_undo never called
    and session.offer_typing_undo never called

  live dots = series.speed(analysis.trace.readings)
  live frame = series.frame_for(@dots)
  live window = session.project.settings.window
  live has_speed = analysis.obstacle != :no_speed

  if @has_speed { <Finding/> }
  <div class="workspace">
    if @has_speed {
      <Plot
        frame={@frame}
        label="Engine speed against time"
        x_title="Tachometer time, s"
        y_title="Engine speed, rpm"
      >
        <path class="speed" d={@frame.line(@dots)}/>
      </Plot>
    } else {
      <Blocked obstacle={:no_speed}/>
    }

    <div class="controls">
      <PulsesPerTurnField/>
      <Slider
        label="Smoothing"
        shown="{wording.seconds(@window * 1000, 2)} s"
        hint="The least time that a reading covers. Raise it if the line is jagged, since a wobble counts as slowing down. It can then hide a slowdown of under 0.5 s or 100 rpm, or a larger one if pulses are lost or timed more coarsely than 0.1 ms."
        min="50"
        max="1000"
        step="50"
        value={@window}
        on.input={session.adjust(it => it.window = value)}
      />
    </div>
  </div>
}

view Finding() {
  slowest = analysis.slowest_rpm else return
  fastest = analysis.fastest_rpm else return

  <Heading title="The engine ran from {slowest.with_commas()} to {fastest.with_commas()} rpm">
    "Each reading times a whole number of turns, so uneven teeth cancel out. The line breaks "
    "where the pulses were lost."
  </Heading>
  <Warnings given={warnings.on_speed}/>
}
