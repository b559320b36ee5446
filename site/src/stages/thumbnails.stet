// A small drawing of each stage's result, so that the row of stages shows the data being changed
// on its way from time to engine speed.
import ../analysis
import ../chart/curve_shapes
import ../chart/frame { Dot, Frame, side }
import ../chart/series
import ../session { Stage }

pub view Thumbnail(stage: Stage, is_waiting: Bool) {
  <svg class="thumbnail" viewBox="0 0 {side} {side}" preserveAspectRatio="none" aria-hidden="true">
    if not is_waiting {
      match stage {
        :logs => <path class="sound" d={@sound}/>
        :pulses => <path class="logged" d={@pulse_rate}/>
        :speed => <path class="speed" d={@speed_frame.line(@speed)}/>
        :clocks => {
          <path class="sound" d={@aligned_sound}/>
          <path class="speed" d={@speed_frame.line(@speed)}/>
        }
        :runs => {
          for run in analysis.runs {
            <path
              class="ramp hue-of-{run.number % 8}"
              class.faded={not run.is_accepted}
              d={@speed_frame.line(series.speed(run.sweep.readings))}
            />
          }
        }
        :curve => <path class="mean" d={filling(curve_shapes.mean(analysis.shown.points))}/>
      }
    }
  </svg>
}

live speed = series.speed(analysis.trace.readings)
live speed_frame = series.frame_for(@speed)
live sound = filling(series.noise(analysis.noise_log.rows, 0))

live pulse_rate = series.pulse_frame(series.pulse_rate(analysis.mended.pulses))
  .line(series.logged_rate(analysis.pulse_log.rows))

live aligned_sound = {
  dots = series.noise(analysis.noise_log.rows, analysis.offset)
  Frame { x: @speed_frame.x, y: series.frame_for(dots).y }.line(series.within(dots, @speed_frame.x))
}

fn filling(dots: [Dot?]) -> Text { series.frame_for(dots).line(dots) }
