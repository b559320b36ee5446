// The curve as an SVG file for a report. It has its own colors, since it leaves the page.
import markup
import ../chart/curve_shapes
import ../chart/frame { Frame }
import ../chart/pens { Pen, pen_for }
import ../pipeline/cabin { Seat }
import ../pipeline/curve { Point }
import ../pipeline/peaks { Peak }
import ../pipeline/shown { ShownCurve }
import ../wording

const ink = "#12202c"

// The room between the margins.
const full_width = 940.0

// The cautions share a line, and each of the warnings begins one. `left_out` names the microphones
// that aren't ticked.
pub data Words {
  title: Text,
  caption: Text,
  cautions: Text,
  warnings: List<Text>,
  left_out: List<Text>,
}

// The kept curve. `finding` says what has changed where it boomed, if it did.
pub data Kept { name: Text, points: List<Point>, finding: Text? }

// One entry in the legend. `stroke` is a piece of its line, if it has one.
data Key { stroke: Html = "", label: Text }

// All that differs between the picture of one curve and that of an overlay. `meaning` says what the
// lines are, and `keys` whose.
data Lines { paths: Html, meaning: Text, keys: List<Key> = [] }

pub fn draw(shown: ShownCurve, peaks: [Peak], kept: Kept?, words: Words) -> Text {
  frame = Frame {
    ..curve_shapes.frame_for(shown, kept?.points else []),
    width: 900.0,
    height: 400.0,
  }

  lines = if shown.overlay is some(overlay) {
    overlaid_lines(frame, shown.points, overlay.seats, kept)
  } else {
    curve_lines(frame, shown.points, kept)
  }

  labels = curve_shapes.labeled(frame, peaks).map(peak => peak_label(frame, peak))
  has_other_curve = shown.is_overlaid() or kept is not none
  chart: Html = """
    {curve_shapes.gaps(shown).map(((from, to)) => gap(frame, from, to))}
    {grid(frame)}
    <g fill="none" stroke-linecap="round" stroke-linejoin="round">
    {lines.paths}
    </g>
    {if has_other_curve { [edged(labels)] } else { labels }}
    """
  lay_out(chart, words, kept, lines.meaning, lines.keys)
}

fn curve_lines(frame: Frame, points: [Point], kept: Kept?) -> Lines {
  paths: Html = """
    <path id="spread" d="{frame.ribbon(curve_shapes.spread(points))}" fill="#cae0e7" stroke="#cae0e7"/>
    {draw_kept(frame, kept)}<path id="mean" d="{frame.line(curve_shapes.mean(points))}" stroke="{ink}" stroke-width="2.5"/>
    {rings(frame, points, ink)}
    """
  Lines { paths, meaning: "Line: energy average. Shading: quietest to loudest run." }
}

fn overlaid_lines(frame: Frame, average: [Point], seats: [Seat], kept: Kept?) -> Lines {
  paths: Html = """
    {draw_kept(frame, kept)}{cabin_line(frame.line(curve_shapes.mean(average)))}
    {rings(frame, average, ink)}
    {seats.map(seat => seat_line(frame.line(curve_shapes.mean(seat.points)), pen_for(seat.column)))}
    {seats.map(seat => rings(frame, seat.points, pen_for(seat.column).color))}
    """
  keys = [Key { stroke: cabin_line("M0 0h40"), label: "Cabin average" }] + seats.map(seat => Key {
    stroke: seat_line("M0 0h40", pen_for(seat.column)),
    label: seat.name,
  })

  Lines { paths, meaning: "Lines: energy averages.", keys }
}

// A peak's label can lie over a louder curve's line, so it has a white edge.
fn edged(labels: [Html]) -> Html {
  """
    <g stroke="white" stroke-width="4" stroke-linejoin="round" paint-order="stroke">
    {labels}
    </g>
    """
}

// The legend goes below the rest, in as many columns as its longest label allows.
fn lay_out(chart: Html, words: Words, kept: Kept?, marks: Str, lines: [Key]) -> Text {
  var keys: List<Key> = lines
  if kept?.name is some(label) { keys.push(Key { stroke: kept_line("M0 0h40"), label }) }

  keys.append(words.left_out.map(name => Key { label: "{name} is left out." }))

  // A finding and any warnings go under the title, and move all the rest down.
  finding: Html = if kept?.finding is some(sentence) {
    "<text x='30' y='67' font-size='16' font-weight='bold' fill='{ink}'>{sentence}</text>"
  } else {
    ""
  }

  top = if kept?.finding is none { 0 } else { 24 }
  wrapped = words.warnings.flat_map(sentence => wrap(sentence))
  warnings = List.filled_by(wrapped.size, index => warning(wrapped[index], 66 + top + 20 * index))
  drop = top + 20 * wrapped.size
  widest = keys.map(key => 13.0 * ems(key.label)).max() else 0.0
  columns = (full_width / (widest + 70.0)).to_int_clamped(1, 5)
  legend = List.filled_by(keys.size, index => legend_key(keys[index], index, columns, 606 + drop))
  height = if keys.is_empty() { 600 + drop } else { 606 + drop + 22 * keys.size.ceil_div(columns) }
  picture: Html = """
    <svg xmlns="http://www.w3.org/2000/svg" width="1000" height="{height}" viewBox="0 0 1000 {height}"
      font-family="sans-serif" font-size="13" fill="#475569">
    <rect width="1000" height="{height}" fill="white"/>
    <text x="30" y="42" font-size="{fitted(words.title, 24.0, full_width)}" font-weight="bold" fill="#12202c">{words.title}</text>{finding}{warnings}
    <text x="30" y="{66 + drop}">{words.caption}</text>
    <text x="30" y="{100 + drop}" font-weight="bold">Sound level, dB</text>
    <text x="970" y="{100 + drop}" font-weight="bold" text-anchor="end" fill="#b91c1c">{words.cautions}</text>
    <g transform="translate(70 {112 + drop})">
    {chart}
    </g>
    <text x="970" y="{555 + drop}" font-weight="bold" text-anchor="end">Engine speed, rpm</text>
    <text x="30" y="{582 + drop}">{marks}
      Rings: not all runs. {if kept is none { "Gray" } else { "Gray strips" }}: no samples.</text>{legend}
    </svg>
    """
  picture.text()
}

fn warning(line: Str, y: Int) -> Html {
  size = fitted(line, 13.0, full_width)
  "<text x='30' y='{y}' font-size='{size}' font-weight='bold' fill='#b91c1c'>{line}</text>"
}

// It only breaks after a comma, to keep each microphone's name on one line.
fn wrap(sentence: Str) -> List<Text> {
  var lines = List<Text>(), line = ""
  for index, piece in sentence.split_text(", ") {
    if index == 0 {
      line = piece
    } else if 13.0 * ems("{line}, {piece},") <= full_width {
      line.add(", {piece}")
    } else {
      lines.push("{line},")
      line = piece
    }
  }

  lines + [line]
}

fn legend_key(key: Key, index: Int, columns: Int, top: Int) -> Html {
  (x, y) = (30 + index % columns * (940 / columns), top + index / columns * 22)
  """
    <g transform="translate({x} {y})" stroke-linecap="round">{key.stroke}
    <text x="48" y="4" font-size="{fitted(key.label, 13.0, full_width - 48.0)}">{key.label}</text></g>
    """
}

// The usual size of font, unless a long name needs a smaller one.
fn fitted(text: Str, usual: F64, width: F64) -> F64 { min(usual, (width / ems(text)).round_to(1)) }

// A generous guess at a text's width, since the reader's font isn't known.
fn ems(text: Str) -> F64 {
  text.char_list().sum(char => if char is ' '..='@' | 'a'..='z' { 0.7 } else { 1.0 })
}

fn gap(frame: Frame, from: F64, to: F64) -> Html {
  (x, width) = (frame.across(from), frame.across(to) - frame.across(from))
  "<rect class='gap' x='{x}' width='{width}' height='{frame.height}' fill='#e5e9ee'/>"
}

fn grid(frame: Frame) -> List<Html> {
  var marks = List<Html>()
  for tick in frame.x.ticks(12) {
    marks.push("""
      <path d="{frame.upright(tick.value)}" stroke="#dbe2e9"/>
      <text x="{frame.across(tick.value)}" y="{frame.height + 20.0}" text-anchor="middle">{tick.label}</text>
      """)
  }

  for tick in frame.y.ticks() {
    marks.push("""
      <path d="{frame.level(tick.value)}" stroke="#dbe2e9"/>
      <text x="-8" y="{frame.down(tick.value)}" dy="4" text-anchor="end">{tick.label}</text>
      """)
  }

  marks
}

fn rings(frame: Frame, points: [Point], color: Str) -> Html {
  partial = frame.dots(curve_shapes.partial(points))
  """
    <path d="{partial}" stroke="{color}" stroke-width="7"/>
    <path d="{partial}" stroke="white" stroke-width="3.5"/>
    """
}

fn draw_kept(frame: Frame, kept: Kept?) -> Html {
  points = kept?.points else return ""
  kept_line(frame.line(curve_shapes.mean(points)))
}

// It's the widest line, so it shows under a curve that hasn't changed, and on paper.
fn kept_line(path: Str) -> Html { "<path d='{path}' stroke='#8c8c8c' stroke-width='5.5'/>" }

fn cabin_line(path: Str) -> Html { "<path d='{path}' stroke='{ink}' stroke-width='3'/>" }

fn seat_line(path: Str, pen: Pen) -> Html {
  "<path d='{path}' stroke='{pen.color}' stroke-width='2' stroke-dasharray='{pen.dashes}'/>"
}

fn peak_label(frame: Frame, peak: Peak) -> Html {
  (x, y) = (frame.across(peak.point.center()), frame.down(peak.level))
  words = "{wording.whole(peak.point.center())} rpm, {wording.fixed(peak.level, 1)} dB"
  """
    <circle cx="{x}" cy="{y}" r="5" fill="#c2410c" stroke="white" stroke-width="2"/>
    <text x="{x}" y="{y}" dy="-20" text-anchor="middle" font-weight="bold" fill="#c2410c">{words}</text>
    """
}
