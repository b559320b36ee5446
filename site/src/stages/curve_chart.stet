// The averaged curve, with its spread, its runs and its peaks, or else every ticked microphone's.
import ../analysis
import ../chart/curve_shapes
import ../chart/frame { Dot, Frame }
import ../chart/pens { pen_for }
import ../chart/plot { Inked, Key, Legend, PenKey, Pin, Plot, Strip }
import ../keeping
import ../pipeline/cabin { Seat }
import ../pipeline/curve { Point }
import ../pipeline/kept { level_beside }
import ../pipeline/shown { Overlay }
import ../wording

pub view CurveChart() {
  // The position of the band that's being read out.
  var pointed: Int? = none
  live last = analysis.charted_points.size - 1
  live frame = curve_shapes.frame_for(analysis.shown, analysis.kept_points)
  live gaps = curve_shapes.gaps(analysis.shown)
  live has_rings = analysis.shown.has_partial_band()

  fn point_at(event: PointerEvent) {
    @pointed = (event.x / event.width * F64(analysis.charted_points.size)).to_int_clamped(0, @last)
  }

  // The keys start from the main peak.
  fn step(by: Int) {
    boom =
      analysis.charted_points.find_where(point => point.from == analysis.peaks.first()?.point.from)
    @pointed = if @pointed is some(index) { (index + by).clamp(0, @last) } else { boom else 0 }
  }

  pointed_band: read Point? = analysis.charted_points.get(@pointed else -1)

  <div class="charts result">
    <Plot
      frame={@frame}
      label="Sound level against engine speed"
      x_title="Engine speed, rpm"
      y_title="Sound level, dB"
      class="pointable"
      role="slider"
      tabindex="0"
      aria-label="Band to read out"
      aria-valuemin="0"
      aria-valuemax={@last}
      aria-valuenow={@pointed else 0}
      aria-valuetext={
        if pointed_band is some(point) { readout(point).join(", ") } else { "Use the arrow keys" }
      }
      on.pointermove={point_at(event)}
      on.click={point_at(event)}
      on.pointerleave={@pointed = none}
      on.blur={@pointed = none}
      on.keydown.left.prevent={step(-1)}
      on.keydown.right.prevent={step(1)}
    >
      for i, gap in @gaps key i {
        <Strip class="unknown" frame={@frame} from={gap.0} to={gap.1}/>
      }

      if analysis.shown.overlay is some(overlay) {
        <MeanLines frame={@frame}/>
        <SeatLines frame={@frame} seats={overlay.seats}/>
      } else {
        <RunLines frame={@frame}/>
        <MeanLines frame={@frame}/>
      }

      view labels() {
        for rank, peak in curve_shapes.labeled(@frame, analysis.peaks) key rank {
          <Pin
            class="peak"
            class.main={rank == 0}
            frame={@frame}
            at={Dot { x: peak.point.center(), y: peak.level }}
          >
            <span>{wording.whole(peak.point.center())}</span>
          </Pin>
        }

        if pointed_band is some(point) { <Readout frame={@frame} point={point}/> }
      }
    </Plot>
    <Legend>
      if analysis.shown.overlay is some(overlay) {
        <Key mark="mean">"Cabin average"</Key>
        for seat in overlay.seats { <PenKey pen={pen_for(seat.column)}>{seat.name}</PenKey> }
      } else {
        <Key mark="mean">"Energy average"</Key>
        <Key mark="spread">"Quietest to loudest run"</Key>
      }

      if keeping.kept is some(kept) { <Key mark="kept-curve">{kept.name()}</Key> }
      if @has_rings { <Key mark="partial">"Not all runs"</Key> }
      if not @gaps.is_empty() { <Key mark="unknown">"No samples"</Key> }
    </Legend>
  </div>
}

// The average that's shown, over the kept curve.
view MeanLines(frame: Frame) {
  live rings = frame.dots(curve_shapes.partial(analysis.shown.points))

  if keeping.kept is not none {
    <path class="kept-curve" d={frame.line(curve_shapes.mean(analysis.kept_points))}/>
  }

  <path class="mean" d={frame.line(curve_shapes.mean(analysis.shown.points))}/>
  <path class="partial" d={@rings}/>
  <path class="hollow" d={@rings}/>
}

view RunLines(frame: Frame) {
  <path class="spread" d={frame.ribbon(curve_shapes.spread(analysis.shown.points))}/>
  for run in analysis.accepted {
    <path
      class="one-run hue-of-{run.number % 8}"
      data-run={run.number}
      d={frame.line(curve_shapes.one_run(analysis.shown.points, run.number))}
    />
  }
}

view SeatLines(frame: Frame, seats: [Seat]) {
  for seat in seats {
    (pen, rings) = (pen_for(seat.column), frame.dots(curve_shapes.partial(seat.points)))
    <Inked pen={pen}>
      <path
        class="seat"
        data-column={seat.column}
        stroke-dasharray={pen.dashes}
        d={frame.line(curve_shapes.mean(seat.points))}
      />
      <path class="seat-ring" d={rings}/>
      <path class="hollow" d={rings}/>
    </Inked>
  }
}

view Readout(frame: Frame, point: Point) {
  is_on_right = frame.x.share(point.center()) > 0.5

  <Pin
    class="readout"
    class.flipped={is_on_right}
    class.overlaid={analysis.shown.is_overlaid()}
    frame={frame}
    at={Dot { x: point.center(), y: frame.y.high }}
  >
    <div>
      for i, line in readout(point) key i { <p>{line}</p> }
    </div>
  </Pin>
}

fn readout(point: Point) -> List<Text> {
  name = keeping.kept?.name() else return read_current(point)
  read_current(point) + [named_level(name, level_beside(analysis.kept_points, point))]
}

fn read_current(point: Point) -> List<Text> {
  band = "{wording.band(point)} rpm"
  if analysis.shown.overlay is some(overlay) { return [band] + levels_at(overlay, point) }
  average = point.average else return [band, "No samples"]
  [
    band,
    "{wording.fixed(average.level, 1)} dB",
    "Runs from {wording.spread(average)} dB",
    "{point.sample_count().with_noun("sample", "samples")} in {point.run_count().with_noun("run", "runs")}",
  ]
}

fn levels_at(overlay: Overlay, point: Point) -> List<Text> {
  band = overlay.band_from(point.from) else return ["No samples"]
  (names, levels) = ([Text("Cabin average")] + overlay.names(), band.levels())
  List.filled_by(names.size, index => named_level(names[index], levels[index]))
}

fn named_level(name: Str, level: F64?) -> Text {
  known = level else return "{name}: no samples"
  "{name}: {wording.fixed(known, 1)} dB"
}
