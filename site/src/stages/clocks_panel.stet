// Stage 4, where the noise log is slid along the tachometer's clock until the two agree.
import icons { Icon }
import ../analysis
import ../chart/axis { Axis }
import ../chart/frame { Frame }
import ../chart/plot { Key, Legend, Plot, Strip }
import ../chart/series
import ../pipeline/units { Offset, micros_per_second, seconds, shifted }
import ../session
import ../warnings
import ../wording
import ./parts { Heading, Warnings }

type OffsetSeconds = F64 where -8e9 <= it <= 8e9

const nudge = micros_per_second / 20

// A close view reaches this many seconds each way.
const close_reach = 3.0

// A press that moves fewer pixels than this sideways is only a click that slipped.
const least_drag = 5.0

pub view ClocksPanel() {
  // The run whose top is shown close up, or 0 for the whole drive.
  var close_on = 0

  <Heading title={finding(analysis.offset)}>
    "The sound should jump where each run begins, and drop where it ends. If it doesn't, drag "
    "the lower chart sideways. If it does, say that the clocks line up."
  </Heading>
  <Warnings given={warnings.on_clocks}/>
  <div class="workspace">
    <Overlay time_axis={time_axis(@close_on)}/>
    <div class="controls">
      <OffsetControls/>
      <label>
        "Show"
        <select aria-label="Show" value={edit @close_on}>
          <option value="0">"The whole drive"</option>
          for number in 1..=analysis.sweeps.size {
            <option value={number}>"The top of run {number}"</option>
          }
        </select>
      </label>
      <dl class="facts">
        <div>
          <dt>"Sound explained by the engine"</dt><dd>"{wording.whole(analysis.fit * 100.0)}%"</dd>
        </div>
        if analysis.offset_shift is some(shift) {
          <div>
            <dt>"Shift per 0.1 s of error"</dt>
            <dd>"up to {wording.whole(shift)} rpm"</dd>
          </div>
        }
      </dl>
    </div>
  </div>
}

view OffsetControls() {
  var has_typed = false
  live offset: OffsetSeconds = OffsetSeconds(seconds(analysis.offset))

  // A browser reports no change if she types the very figure that was there.
  fn confirm(text: Str) {
    if @has_typed and text.to_float() == F64(@offset) { session.set_offset(analysis.offset) }
  }

  <div class="nudged">
    <label on.input={@has_typed = true} on.focusout={@has_typed = false}>
      "Add to noise times, s"
      <input
        value={@offset}
        on.change={session.set_offset(in_micros(value))}
        on.keydown={if event.key == "Enter" { confirm(value) }}
      />
    </label>
    <button
      class="icon"
      aria-label="0.05 s earlier"
      on.click={session.set_offset(shifted(analysis.offset, -nudge))}
    >
      <Icon name={icons.chevron_left}/>
    </button>
    <button
      class="icon"
      aria-label="0.05 s later"
      on.click={session.set_offset(shifted(analysis.offset, nudge))}
    >
      <Icon name={icons.chevron_right}/>
    </button>
  </div>
  <div class="presets">
    if analysis.estimate is some(estimate) {
      <button aria-pressed={session.project.own_offset is none} on.click={session.set_offset(none)}>
        "Use the estimate, {wording.seconds(estimate.offset, 2)} s"
      </button>
    }

    <button aria-pressed={session.project.own_offset == 0} on.click={session.set_offset(0)}>
      "They share a clock"
    </button>
    <button
      class.primary={analysis.is_offset_unchecked}
      disabled={session.project.own_offset is not none}
      aria-pressed={session.project.is_estimate_checked}
      on.click={session.check_offset()}
    >
      "The clocks line up"
    </button>
  </div>
}

fn in_micros(offset: OffsetSeconds) -> Offset {
  Offset((offset * F64(micros_per_second)).round().to_int_clamped())
}

// A press that's under way. It only changes the offset when it ends.
data Drag { pointer: Int, start_x: F64, has_begun: Bool = false, micros: Int = 0 }

view Overlay(time_axis: Axis) {
  var drag: Drag? = none
  live speed = series.within(series.speed(analysis.trace.readings), time_axis)
  live offset = shifted(analysis.offset, @drag?.micros else 0)
  live noise = series.noise(analysis.noise_log.rows, @offset)
  live speed_frame = Frame { x: time_axis, y: series.frame_for(@speed).y }
  live noise_frame = Frame { x: time_axis, y: series.frame_for(@noise).y }

  fn follow(event: PointerEvent) {
    if edit @drag is some(drag) and drag.pointer == event.id {
      if (event.x - drag.start_x).abs() >= least_drag { drag.has_begun = true }
      if not drag.has_begun { return }
      moved = (event.x - drag.start_x) / event.width * (time_axis.high - time_axis.low)
      drag.micros = (moved * 100.0).round().to_int_clamped(-1_000_000_000, 1_000_000_000) * 10_000
    }
  }

  fn finish(event: PointerEvent) {
    if @drag?.pointer != event.id { return }
    if @offset != analysis.offset { session.set_offset(@offset) }
    @drag = none
  }

  <div class="charts pair" on.keydown.escape={@drag = none}>
    <Plot
      frame={@speed_frame}
      label="Engine speed against time"
      x_title=""
      y_title="Engine speed, rpm"
    >
      <ThrottleStrips frame={@speed_frame}/>
      <path class="speed" d={@speed_frame.line(@speed)}/>
    </Plot>
    <Plot
      frame={@noise_frame}
      label="Sound level against time"
      x_title="Tachometer time, s"
      y_title="Sound level, dB"
      class="draggable"
      tabindex="-1"
      on.pointerdown={if event.button == 0 { @drag = Drag { pointer: event.id, start_x: event.x } }}
      on.pointermove={follow(event)}
      on.pointerup={finish(event)}
      on.pointercancel={@drag = none}
    >
      <ThrottleStrips frame={@speed_frame}/>
      <path class="sound" d={@noise_frame.line(series.within(@noise, time_axis))}/>
    </Plot>
    <Legend><Key mark="throttle">"A run begins or ends in here"</Key></Legend>
  </div>
}

// The readings only place a change of throttle to within a window or so. A line would invite the
// engineer to line the sound up with it, more exactly than it deserves.
view ThrottleStrips(frame: Frame) {
  window = F64(session.project.settings.window) / 1000.0

  for i, sweep in analysis.sweeps key i {
    (start, end) = (seconds(sweep.start().time), seconds(sweep.end().time))
    <Strip
      class="throttle"
      data-start={i + 1}
      frame={frame}
      from={start}
      to={start + 1.5 * window}
    />
    <Strip
      class="throttle"
      data-end={i + 1}
      frame={frame}
      from={end - 0.5 * window}
      to={end + window}
    />
  }
}

fn time_axis(close_on: Int) -> Axis {
  if analysis.sweeps.get(close_on - 1) is some(sweep) {
    top = seconds(sweep.end().time)
    return Axis { low: top - close_reach, high: top + close_reach }
  }

  axis.spanning(analysis.trace.readings.map(reading => seconds(reading.time)))
}

fn finding(offset: Offset) -> Text {
  if offset == 0 { return "The two clocks are taken to agree" }
  side = if offset > 0 { "behind" } else { "ahead of" }
  "The sound meter's clock is {wording.seconds(offset.abs(), 2)} s {side} the tachometer's"
}
