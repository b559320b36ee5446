// The averaged curve, with its spread, its runs and its peaks.
import ../analysis
import ../chart/curve_shapes
import ../chart/frame { Dot, Frame }
import ../chart/plot { Key, Legend, Pin, Plot, Strip }
import ../pipeline/curve { Point }
import ../wording

pub view CurveChart() {
  // The position of the band that's being read out.
  var pointed: Int? = none
  live last = analysis.points.size - 1
  live frame = curve_shapes.frame_for(analysis.points)
  live gaps = curve_shapes.gaps(analysis.points)
  live partial = @frame.dots(curve_shapes.partial(analysis.points))

  fn point_at(event: PointerEvent) {
    @pointed = (event.x / event.width * F64(analysis.points.size)).to_int_clamped(0, @last)
  }

  // The keys start from the main peak.
  fn step(by: Int) {
    boom = analysis.points.find_where(point => point.from == analysis.peaks.first()?.point.from)
    @pointed = if @pointed is some(index) { (index + by).clamp(0, @last) } else { boom else 0 }
  }

  shown: read Point? = analysis.points.get(@pointed else -1)

  <div class="charts result">
    <Plot
      frame={@frame}
      label="Sound level against engine speed"
      x_title="Engine speed, rpm"
      y_title="Sound level, dB"
      class="pointable"
      role="slider"
      tabindex="0"
      aria-label="Band to read out"
      aria-valuemin="0"
      aria-valuemax={@last}
      aria-valuenow={@pointed else 0}
      aria-valuetext={
        if shown is some(point) { readout(point).join(", ") } else { "Use the arrow keys" }
      }
      on.pointermove={point_at(event)}
      on.click={point_at(event)}
      on.pointerleave={@pointed = none}
      on.blur={@pointed = none}
      on.keydown.left.prevent={step(-1)}
      on.keydown.right.prevent={step(1)}
    >
      for i, gap in @gaps key i {
        <Strip class="unknown" frame={@frame} from={gap.0} to={gap.1}/>
      }

      <path class="spread" d={@frame.ribbon(curve_shapes.spread(analysis.points))}/>
      for run in analysis.accepted {
        <path
          class="one-run hue-of-{run.number % 8}"
          data-run={run.number}
          d={@frame.line(curve_shapes.one_run(analysis.points, run.number))}
        />
      }

      <path class="mean" d={@frame.line(curve_shapes.mean(analysis.points))}/>
      <path class="partial" d={@partial}/>
      <path class="hollow" d={@partial}/>
      view labels() {
        for rank, peak in curve_shapes.labeled(@frame, analysis.peaks) key rank {
          <Pin
            class="peak"
            class.main={rank == 0}
            frame={@frame}
            at={Dot { x: peak.point.center(), y: peak.level }}
          >
            <span>{wording.whole(peak.point.center())}</span>
          </Pin>
        }

        if shown is some(point) { <Readout frame={@frame} point={point}/> }
      }
    </Plot>
    <Legend>
      <Key mark="mean">"Energy average"</Key>
      <Key mark="spread">"Quietest to loudest run"</Key>
      if not @partial.is_empty() { <Key mark="partial">"Not all runs"</Key> }
      if not @gaps.is_empty() { <Key mark="unknown">"No samples"</Key> }
    </Legend>
  </div>
}

view Readout(frame: Frame, point: Point) {
  is_on_right = frame.x.share(point.center()) > 0.5

  <Pin
    class="readout"
    class.flipped={is_on_right}
    frame={frame}
    at={Dot { x: point.center(), y: frame.y.high }}
  >
    <div>
      for i, line in readout(point) key i { <p>{line}</p> }
    </div>
  </Pin>
}

fn readout(point: Point) -> List<Text> {
  band = "{wording.band(point)} rpm"
  average = point.average else return [band, "No samples"]
  [
    band,
    "{wording.fixed(average.level, 1)} dB",
    "Runs from {wording.spread(average)} dB",
    "{point.sample_count().with_noun("sample", "samples")} in {point.run_count().with_noun("run", "runs")}",
  ]
}
