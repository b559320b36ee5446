// The curve as an SVG file for a report. It has its own colors, since it leaves the page.
import markup
import ../chart/curve_shapes
import ../chart/frame { Frame }
import ../pipeline/curve { Point }
import ../pipeline/peaks { Peak }
import ../wording

pub fn draw(points: [Point], peaks: [Peak], title: Str, caption: Str, cautions: Str) -> Text {
  frame = Frame { ..curve_shapes.frame_for(points), width: 900.0, height: 400.0 }
  picture: Html = """
    <svg xmlns="http://www.w3.org/2000/svg" width="1000" height="600" viewBox="0 0 1000 600"
      font-family="sans-serif" font-size="13" fill="#475569">
    <rect width="1000" height="600" fill="white"/>
    <text x="30" y="42" font-size="24" font-weight="bold" fill="#12202c">{title}</text>
    <text x="30" y="66">{caption}</text>
    <text x="30" y="100" font-weight="bold">Sound level, dB</text>
    <text x="970" y="100" font-weight="bold" text-anchor="end" fill="#b91c1c">{cautions}</text>
    <g transform="translate(70 112)">
    {curve_shapes.gaps(points).map(((from, to)) => gap(frame, from, to))}
    {grid(frame)}
    {shapes(frame, points)}
    {curve_shapes.labeled(frame, peaks).map(peak => peak_label(frame, peak))}
    </g>
    <text x="970" y="555" font-weight="bold" text-anchor="end">Engine speed, rpm</text>
    <text x="30" y="582">Line: energy average. Shading: quietest to loudest run.
      Rings: not all runs. Gray: no samples.</text>
    </svg>
    """
  picture.text()
}

fn gap(frame: Frame, from: F64, to: F64) -> Html {
  (x, width) = (frame.across(from), frame.across(to) - frame.across(from))
  "<rect class='gap' x='{x}' width='{width}' height='{frame.height}' fill='#e5e9ee'/>"
}

fn grid(frame: Frame) -> List<Html> {
  var marks = List<Html>()
  for tick in frame.x.ticks(12) {
    marks.push("""
      <path d="{frame.upright(tick.value)}" stroke="#dbe2e9"/>
      <text x="{frame.across(tick.value)}" y="{frame.height + 20.0}" text-anchor="middle">{tick.label}</text>
      """)
  }

  for tick in frame.y.ticks() {
    marks.push("""
      <path d="{frame.level(tick.value)}" stroke="#dbe2e9"/>
      <text x="-8" y="{frame.down(tick.value)}" dy="4" text-anchor="end">{tick.label}</text>
      """)
  }

  marks
}

fn shapes(frame: Frame, points: [Point]) -> Html {
  partial = frame.dots(curve_shapes.partial(points))
  """
    <g fill="none" stroke-linecap="round" stroke-linejoin="round">
    <path id="spread" d="{frame.ribbon(curve_shapes.spread(points))}" fill="#cae0e7" stroke="#cae0e7"/>
    <path id="mean" d="{frame.line(curve_shapes.mean(points))}" stroke="#12202c" stroke-width="2.5"/>
    <path d="{partial}" stroke="#12202c" stroke-width="7"/>
    <path d="{partial}" stroke="white" stroke-width="3.5"/>
    </g>
    """
}

fn peak_label(frame: Frame, peak: Peak) -> Html {
  (x, y) = (frame.across(peak.point.center()), frame.down(peak.level))
  words = "{wording.whole(peak.point.center())} rpm, {wording.fixed(peak.level, 1)} dB"
  """
    <circle cx="{x}" cy="{y}" r="5" fill="#c2410c" stroke="white" stroke-width="2"/>
    <text x="{x}" y="{y}" dy="-20" text-anchor="middle" font-weight="bold" fill="#c2410c">{words}</text>
    """
}
