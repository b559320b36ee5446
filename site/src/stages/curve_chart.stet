// The averaged curve, with its spread, its runs and its peaks.
import ../analysis
import ../chart/curve_shapes
import ../chart/frame { Dot, Frame }
import ../chart/plot { Key, Legend, Pin, Plot, Strip }
import ../pipeline/curve { Point }
import ../wording

pub view CurveChart() {
  var pointed_rpm: F64? = none
  live frame = curve_shapes.frame_for(analysis.points)
  live gaps = curve_shapes.gaps(analysis.points)
  live partial = @frame.dots(curve_shapes.partial(analysis.points))

  fn point_at(event: PointerEvent) { @pointed_rpm = @frame.x.value_at(event.x / event.width) }

  <div class="charts result">
    <Plot
      frame={@frame}
      label="Sound level against engine speed"
      x_title="Engine speed, rpm"
      y_title="Sound level, dB"
      class="pointable"
      on.pointermove={point_at(event)}
      on.click={point_at(event)}
      on.pointerleave={@pointed_rpm = none}
    >
      for i, gap in @gaps key i {
        <Strip class="unknown" frame={@frame} from={gap.0} to={gap.1}/>
      }

      <path class="spread" d={@frame.ribbon(curve_shapes.spread(analysis.points))}/>
      for run in analysis.accepted {
        <path
          class="one-run hue-of-{run.number % 8}"
          data-run={run.number}
          d={@frame.line(curve_shapes.one_run(analysis.points, run.number))}
        />
      }

      <path class="mean" d={@frame.line(curve_shapes.mean(analysis.points))}/>
      <path class="partial" d={@partial}/>
      <path class="hollow" d={@partial}/>
      view labels() {
        for rank, peak in curve_shapes.labeled(analysis.peaks) key rank {
          <Pin
            class="peak"
            class.main={rank == 0}
            frame={@frame}
            at={Dot { x: peak.point.center(), y: peak.level }}
          >
            <span>{wording.whole(peak.point.center())}</span>
          </Pin>
        }

        if @pointed_rpm is some(rpm)
            and analysis.points.first_where(it => F64(it.from) <= rpm < F64(it.to)) is some(point) {
          <Readout frame={@frame} point={point}/>
        }
      }
    </Plot>
    <Legend>
      <Key mark="mean">"Energy average"</Key>
      <Key mark="spread">"Quietest to loudest run"</Key>
      if not @partial.is_empty() { <Key mark="partial">"Not all runs"</Key> }
      if not @gaps.is_empty() { <Key mark="unknown">"No samples"</Key> }
    </Legend>
  </div>
}

view Readout(frame: Frame, point: Point) {
  is_on_right = frame.x.share(point.center()) > 0.5

  <Pin
    class="readout"
    class.flipped={is_on_right}
    frame={frame}
    at={Dot { x: point.center(), y: frame.y.high }}
  >
    <div>
      <p>"{wording.band(point)} rpm"</p>
      if point.average is some(average) {
        <p class="level">"{wording.fixed(average.level, 1)} dB"</p>
        <p>"Runs from {wording.spread(average)} dB"</p>
        <p>
          "{point.sample_count().with_noun("sample", "samples")} in {point.run_count().with_noun("run", "runs")}"
        </p>
      } else {
        <p class="level">"No samples"</p>
      }
    </div>
  </Pin>
}
