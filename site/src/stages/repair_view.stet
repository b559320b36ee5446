// The pulses around one repair, drawn as the tachometer logged them and as they were mended.
import ../analysis
import ../chart/axis { Axis }
import ../chart/frame { Dot, Frame }
import ../chart/plot { Key, Legend, Pin, Plot, Strip }
import ../pipeline/pulses { Repair }
import ../pipeline/units { Time }
import ../wording

// How many logged pulses show on each side of the repair.
const context = 6

// The feet of the two rows, and the height of a pulse, where the chart is 1 high.
const logged_row = 0.56
const mended_row = 0.08
const pulse_height = 0.26

pub view RepairCloseUp(repair: Repair) {
  live logged = pulses_near(analysis.pulse_log.rows, repair.to)
  live mended = analysis.mended.pulses.filter(
    pulse => (@logged.first() else 0) <= pulse.time <= (@logged.last() else 0)
  )
  live frame = Frame {
    x: axis.around(@logged.map(time => millis(time, repair))),
    y: Axis { low: 0.0, high: 1.0 },
  }

  fn comb(times: [Time], row: F64) -> Text {
    times
      .map(time => {
        x = millis(time, repair)
        @frame.line([Dot { x, y: row }, Dot { x, y: row + pulse_height }])
      })
      .join("")
  }

  restored = @mended.filter(pulse => pulse.is_restored).map(pulse => pulse.time)
  kept = @mended.filter(pulse => not pulse.is_restored).map(pulse => pulse.time)
  removed = analysis.mended.repairs
    .filter(it => it.fault is :doubled and @logged.has(it.to))
    .map(it => it.to)

  <div class="charts close-up">
    <Plot
      frame={@frame}
      label="The repair close up"
      x_title="Milliseconds from then"
      y_title="Close up, at {wording.seconds(repair.to, 3)} s"
      has_y_ticks={false}
    >
      if repair.fault is :dropout {
        <Strip class="unknown" frame={@frame} from={millis(repair.from, repair)} to={0.0}/>
      }

      <path class="pulse before" d={comb(@logged, logged_row)}/>
      <path class="pulse removed" d={comb(removed, logged_row)}/>
      <path class="pulse kept" d={comb(kept, mended_row)}/>
      <path class="pulse restored" d={comb(restored, mended_row)}/>
      view labels() {
        <Pin
          class="row-name"
          frame={@frame}
          at={Dot { x: @frame.x.low, y: logged_row + pulse_height }}
        >
          "As logged"
        </Pin>
        <Pin
          class="row-name"
          frame={@frame}
          at={Dot { x: @frame.x.low, y: mended_row + pulse_height }}
        >
          "Mended"
        </Pin>
      }
    </Plot>
    <Legend>
      <Key mark="removed">"Removed"</Key>
      <Key mark="restored">"Restored"</Key>
      <Key mark="unknown">"Unknown"</Key>
    </Legend>
  </div>
}

fn pulses_near(logged: [Time], time: Time) -> List<Time> {
  at = logged.partition_point(it => it < time)
  logged[max(at - context, 0)..min(at + context, logged.size)]
}

fn millis(time: Time, repair: Repair) -> F64 { F64(time - repair.to) / 1000.0 }
