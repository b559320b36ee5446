// The averaged curve, with its spread, its runs and its peaks, or else every ticked microphone's.
import ../analysis
import ../chart/curve_shapes
import ../chart/frame { Dot, Frame }
import ../chart/pens { pen_for }
import ../chart/plot { Inked, Key, Legend, PenKey, Pin, Plot, Strip }
import ../pipeline/curve { Point }
import ../pipeline/kept { level_beside }
import ../wording

pub view CurveChart() {
  // The position of the band that's being read out.
  var pointed: Int? = none
  live last = analysis.charted_points.size - 1
  live frame = if analysis.is_overlaid {
    curve_shapes.frame_for_overlay(analysis.cabin_bands, analysis.before_points)
  } else {
    curve_shapes.frame_for(analysis.points, analysis.before_points)
  }

  live gaps = if analysis.is_overlaid {
    curve_shapes.overlay_gaps(analysis.cabin_bands)
  } else {
    curve_shapes.gaps(analysis.points)
  }

  live partial = @frame.dots(curve_shapes.partial(analysis.points))
  live has_rings = not @partial.is_empty()
    or (analysis.is_overlaid
      and analysis.seats.any(seat => not curve_shapes.partial(seat.points).is_empty()))

  fn point_at(event: PointerEvent) {
    @pointed = (event.x / event.width * F64(analysis.charted_points.size)).to_int_clamped(0, @last)
  }

  // The keys start from the main peak.
  fn step(by: Int) {
    boom =
      analysis.charted_points.find_where(point => point.from == analysis.peaks.first()?.point.from)
    @pointed = if @pointed is some(index) { (index + by).clamp(0, @last) } else { boom else 0 }
  }

  shown: read Point? = analysis.charted_points.get(@pointed else -1)

  <div class="charts result">
    <Plot
      frame={@frame}
      label="Sound level against engine speed"
      x_title="Engine speed, rpm"
      y_title="Sound level, dB"
      class="pointable"
      role="slider"
      tabindex="0"
      aria-label="Band to read out"
      aria-valuemin="0"
      aria-valuemax={@last}
      aria-valuenow={@pointed else 0}
      aria-valuetext={
        if shown is some(point) { readout(point).join(", ") } else { "Use the arrow keys" }
      }
      on.pointermove={point_at(event)}
      on.click={point_at(event)}
      on.pointerleave={@pointed = none}
      on.blur={@pointed = none}
      on.keydown.left.prevent={step(-1)}
      on.keydown.right.prevent={step(1)}
    >
      for i, gap in @gaps key i {
        <Strip class="unknown" frame={@frame} from={gap.0} to={gap.1}/>
      }

      if not analysis.is_overlaid { <RunLines frame={@frame}/> }
      if analysis.before_name is not none {
        <path class="earlier" d={@frame.line(curve_shapes.mean(analysis.before_points))}/>
      }

      <path class="mean" d={@frame.line(curve_shapes.mean(analysis.points))}/>
      <path class="partial" d={@partial}/>
      <path class="hollow" d={@partial}/>
      if analysis.is_overlaid { <SeatLines frame={@frame}/> }
      view labels() {
        for rank, peak in curve_shapes.labeled(@frame, analysis.peaks, analysis.is_overlaid)
            key rank {
          <Pin
            class="peak"
            class.main={rank == 0}
            frame={@frame}
            at={Dot { x: peak.point.center(), y: peak.level }}
          >
            <span>{wording.whole(peak.point.center())}</span>
          </Pin>
        }

        if shown is some(point) { <Readout frame={@frame} point={point}/> }
      }
    </Plot>
    <Legend>
      if analysis.is_overlaid {
        <Key mark="mean">"Cabin average"</Key>
        for seat in analysis.seats { <PenKey pen={pen_for(seat.column)}>{seat.name}</PenKey> }
      } else {
        <Key mark="mean">"Energy average"</Key>
        <Key mark="spread">"Quietest to loudest run"</Key>
      }

      if analysis.before_name is some(name) { <Key mark="earlier">{name}</Key> }
      if @has_rings { <Key mark="partial">"Not all runs"</Key> }
      if not @gaps.is_empty() { <Key mark="unknown">"No samples"</Key> }
    </Legend>
  </div>
}

view RunLines(frame: Frame) {
  <path class="spread" d={frame.ribbon(curve_shapes.spread(analysis.points))}/>
  for run in analysis.accepted {
    <path
      class="one-run hue-of-{run.number % 8}"
      data-run={run.number}
      d={frame.line(curve_shapes.one_run(analysis.points, run.number))}
    />
  }
}

view SeatLines(frame: Frame) {
  for seat in analysis.seats {
    (pen, rings) = (pen_for(seat.column), frame.dots(curve_shapes.partial(seat.points)))
    <Inked pen={pen}>
      <path
        class="seat"
        data-column={seat.column}
        stroke-dasharray={pen.dashes}
        d={frame.line(curve_shapes.mean(seat.points))}
      />
      <path class="seat-ring" d={rings}/>
      <path class="hollow" d={rings}/>
    </Inked>
  }
}

view Readout(frame: Frame, point: Point) {
  is_on_right = frame.x.share(point.center()) > 0.5

  <Pin
    class="readout"
    class.flipped={is_on_right}
    class.overlaid={analysis.is_overlaid}
    frame={frame}
    at={Dot { x: point.center(), y: frame.y.high }}
  >
    <div>
      for i, line in readout(point) key i { <p>{line}</p> }
    </div>
  </Pin>
}

fn readout(point: Point) -> List<Text> {
  name = analysis.before_name else return read_current(point)
  read_current(point) + [named_level(name, level_beside(analysis.before_points, point))]
}

fn read_current(point: Point) -> List<Text> {
  band = "{wording.band(point)} rpm"
  if analysis.is_overlaid { return [band] + levels_at(point) }
  average = point.average else return [band, "No samples"]
  [
    band,
    "{wording.fixed(average.level, 1)} dB",
    "Runs from {wording.spread(average)} dB",
    "{point.sample_count().with_noun("sample", "samples")} in {point.run_count().with_noun("run", "runs")}",
  ]
}

fn levels_at(point: Point) -> List<Text> {
  band =
    analysis.cabin_bands.first_where(it => it.average.from == point.from) else return ["No samples"]
  (names, levels) = ([Text("Cabin average")] + analysis.seats.map(seat => seat.name), band.levels())
  List.filled_by(names.size, index => named_level(names[index], levels[index]))
}

fn named_level(name: Str, level: F64?) -> Text {
  known = level else return "{name}: no samples"
  "{name}: {wording.fixed(known, 1)} dB"
}
