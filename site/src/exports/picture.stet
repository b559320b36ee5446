// The curve as an SVG file for a report. It has its own colors, since it leaves the page.
import markup
import ../chart/curve_shapes
import ../chart/frame { Frame }
import ../chart/pens { Pen, pen_for }
import ../pipeline/cabin { Seat }
import ../pipeline/curve { Point }
import ../pipeline/peaks { Peak }
import ../pipeline/shown { ShownCurve }
import ../wording

const ink = "#12202c"
const warning_ink = "#b91c1c"
const peak_ink = "#c2410c"
const grid_ink = "#dbe2e9"
const spread_ink = "#cae0e7"

// Places and sizes are in pixels. The chart leaves room at its left for the levels.
const picture_width = 1000
const left = 30
const right = picture_width - left
const full_width = right - left
const chart_left = left + 40
const chart_width = right - chart_left
const chart_height = 400

const title_size = 24.0
const finding_size = 16.0
const text_size = 13.0

const finding_height = 24
const warning_height = 20
const key_height = 22

// A key in the legend is this piece of a line, then its label, and then a space.
const key_stroke = "M0 0h40"
const key_indent = 48
const key_spacing = 22
const most_key_columns = 5

// Each of the warnings begins a line under the title, and `corner` is a line at the right, above
// the chart. `left_out` names the microphones that aren't ticked.
pub data Words {
  title: Text,
  caption: Text,
  warnings: List<Text>,
  corner: Text,
  left_out: List<Text>,
}

// The kept curve. `finding` says what has changed where it boomed, if it did.
pub data Kept { name: Text, points: List<Point>, finding: Text? }

// One entry in the legend. `stroke` is a piece of its line, if it has one.
data Key { stroke: Html = "", label: Text }

// All that differs between the picture of one curve and that of an overlay. `meaning` says what the
// lines are, and `keys` whose.
data Lines { paths: Html, meaning: Text, keys: List<Key> = [] }

// How far down each part is. A line of text goes by its baseline, and several by their first.
data Rows {
  title: Int,
  finding: Int,
  warnings: Int,
  caption: Int,
  y_title: Int,
  chart: Int,
  x_title: Int,
  meaning: Int,
  legend: Int,
  bottom: Int,
}

pub fn draw(shown: ShownCurve, peaks: [Peak], kept: Kept?, words: Words) -> Text {
  frame = Frame {
    ..curve_shapes.frame_for(shown, kept?.points else []),
    width: F64(chart_width),
    height: F64(chart_height),
  }

  lines = if shown.overlay is some(overlay) {
    overlaid_lines(frame, shown.points, overlay.seats, kept)
  } else {
    curve_lines(frame, shown.points, kept)
  }

  labels = curve_shapes.labeled(frame, peaks).map(peak => peak_label(frame, peak))
  has_other_curve = shown.is_overlaid() or kept is not none
  chart: Html = """
    {curve_shapes.gaps(shown).map(((from, to)) => gap(frame, from, to))}
    {grid(frame)}
    <g fill="none" stroke-linecap="round" stroke-linejoin="round">
    {lines.paths}
    </g>
    {if has_other_curve { [edged(labels)] } else { labels }}
    """
  lay_out(chart, words, kept, lines)
}

fn curve_lines(frame: Frame, points: [Point], kept: Kept?) -> Lines {
  paths: Html = """
    <path id="spread" d="{frame.ribbon(curve_shapes.spread(points))}" fill="{spread_ink}" stroke="{spread_ink}"/>
    {draw_kept(frame, kept)}<path id="mean" d="{frame.line(curve_shapes.mean(points))}" stroke="{ink}" stroke-width="2.5"/>
    {rings(frame, points, ink)}
    """
  Lines { paths, meaning: "Line: energy average. Shading: quietest to loudest run." }
}

fn overlaid_lines(frame: Frame, average: [Point], seats: [Seat], kept: Kept?) -> Lines {
  paths: Html = """
    {draw_kept(frame, kept)}{cabin_line(frame.line(curve_shapes.mean(average)))}
    {rings(frame, average, ink)}
    {seats.map(seat => seat_line(frame.line(curve_shapes.mean(seat.points)), pen_for(seat.column)))}
    {seats.map(seat => rings(frame, seat.points, pen_for(seat.column).color))}
    """
  keys = [Key { stroke: cabin_line(key_stroke), label: "Cabin average" }] + seats.map(seat => Key {
    stroke: seat_line(key_stroke, pen_for(seat.column)),
    label: seat.name,
  })

  Lines { paths, meaning: "Lines: energy averages.", keys }
}

// A peak's label can lie over a louder curve's line, so it has a white edge.
fn edged(labels: [Html]) -> Html {
  """
    <g stroke="white" stroke-width="4" stroke-linejoin="round" paint-order="stroke">
    {labels}
    </g>
    """
}

fn lay_out(chart: Html, words: Words, kept: Kept?, lines: Lines) -> Text {
  keys = lines.keys + other_keys(kept, words.left_out)
  columns = count_columns(keys)
  wrapped = words.warnings.flat_map(sentence => wrap(sentence))
  y = place_rows(kept?.finding is not none, wrapped.size, keys.size.ceil_div(columns))
  finding: Html = if kept?.finding is some(sentence) {
    "<text x='{left}' y='{y.finding}' font-size='{finding_size}' font-weight='bold' fill='{ink}'>{sentence}</text>"
  } else {
    ""
  }

  warnings = List.filled_by(
    wrapped.size,
    index => warning(wrapped[index], y.warnings + index * warning_height),
  )
  legend = List.filled_by(keys.size, index => legend_key(keys[index], index, columns, y.legend))
  picture: Html = """
    <svg xmlns="http://www.w3.org/2000/svg" width="{picture_width}" height="{y.bottom}" viewBox="0 0 {picture_width} {y.bottom}"
      font-family="sans-serif" font-size="{text_size}" fill="#475569">
    <rect width="{picture_width}" height="{y.bottom}" fill="white"/>
    <text x="{left}" y="{y.title}" font-size="{fitted(words.title, title_size, full_width)}" font-weight="bold" fill="{ink}">{words.title}</text>{finding}{warnings}
    <text x="{left}" y="{y.caption}">{words.caption}</text>
    <text x="{left}" y="{y.y_title}" font-weight="bold">Sound level, dB</text>
    <text x="{right}" y="{y.y_title}" font-weight="bold" text-anchor="end" fill="{warning_ink}">{words.corner}</text>
    <g transform="translate({chart_left} {y.chart})">
    {chart}
    </g>
    <text x="{right}" y="{y.x_title}" font-weight="bold" text-anchor="end">Engine speed, rpm</text>
    <text x="{left}" y="{y.meaning}">{lines.meaning}
      Rings: not all runs. {if kept is none { "Gray" } else { "Gray strips" }}: no samples.</text>{legend}
    </svg>
    """
  picture.text()
}

// Each part is placed from the one above it, so a finding or a warning moves all the rest down.
fn place_rows(has_finding: Bool, warning_lines: Int, legend_lines: Int) -> Rows {
  title = 42
  under_title = title + 24
  warnings = if has_finding { under_title + finding_height } else { under_title }
  caption = warnings + warning_lines * warning_height
  y_title = caption + 34
  chart = y_title + 12
  x_title = chart + chart_height + 43
  meaning = x_title + 27
  legend = meaning + 24
  bottom = if legend_lines == 0 { meaning + 18 } else { legend + legend_lines * key_height }

  // The finding's larger letters sit a pixel lower.
  Rows {
    title,
    finding: under_title + 1,
    warnings,
    caption,
    y_title,
    chart,
    x_title,
    meaning,
    legend,
    bottom,
  }
}

fn warning(line: Str, y: Int) -> Html {
  size = fitted(line, text_size, full_width)
  "<text x='{left}' y='{y}' font-size='{size}' font-weight='bold' fill='{warning_ink}'>{line}</text>"
}

// It only breaks after a comma, to keep each microphone's name on one line.
fn wrap(sentence: Str) -> List<Text> {
  var lines = List<Text>(), line = ""
  for index, piece in sentence.split_text(", ") {
    if index == 0 {
      line = piece
    } else if text_size * ems("{line}, {piece},") <= F64(full_width) {
      line.add(", {piece}")
    } else {
      lines.push("{line},")
      line = piece
    }
  }

  lines + [line]
}

// The keys that follow those of the lines that are shown.
fn other_keys(kept: Kept?, left_out: [Text]) -> List<Key> {
  var keys = List<Key>()
  if kept?.name is some(label) { keys.push(Key { stroke: kept_line(key_stroke), label }) }
  keys + left_out.map(name => Key { label: "{name} is left out." })
}

// The legend has as many as its longest label allows.
fn count_columns(keys: [Key]) -> Int {
  widest = keys.map(key => text_size * ems(key.label)).max() else 0.0
  (F64(full_width) / (widest + F64(key_indent + key_spacing))).to_int_clamped(1, most_key_columns)
}

fn legend_key(key: Key, index: Int, columns: Int, top: Int) -> Html {
  (x, y) = (left + index % columns * (full_width / columns), top + index / columns * key_height)
  """
    <g transform="translate({x} {y})" stroke-linecap="round">{key.stroke}
    <text x="{key_indent}" y="4" font-size="{fitted(key.label, text_size, full_width - key_indent)}">{key.label}</text></g>
    """
}

// The usual size of font, unless a long name needs a smaller one.
fn fitted(text: Str, usual: F64, width: Int) -> F64 {
  min(usual, (F64(width) / ems(text)).round_to(1))
}

// A generous guess at a text's width, since the reader's font isn't known.
fn ems(text: Str) -> F64 {
  text.char_list().sum(char => if char is ' '..='@' | 'a'..='z' { 0.7 } else { 1.0 })
}

fn gap(frame: Frame, from: F64, to: F64) -> Html {
  (x, width) = (frame.across(from), frame.across(to) - frame.across(from))
  "<rect class='gap' x='{x}' width='{width}' height='{frame.height}' fill='#e5e9ee'/>"
}

fn grid(frame: Frame) -> List<Html> {
  var marks = List<Html>()
  for tick in frame.x.ticks(12) {
    marks.push("""
      <path d="{frame.upright(tick.value)}" stroke="{grid_ink}"/>
      <text x="{frame.across(tick.value)}" y="{frame.height + 20.0}" text-anchor="middle">{tick.label}</text>
      """)
  }

  for tick in frame.y.ticks() {
    marks.push("""
      <path d="{frame.level(tick.value)}" stroke="{grid_ink}"/>
      <text x="-8" y="{frame.down(tick.value)}" dy="4" text-anchor="end">{tick.label}</text>
      """)
  }

  marks
}

fn rings(frame: Frame, points: [Point], color: Str) -> Html {
  partial = frame.dots(curve_shapes.partial(points))
  """
    <path d="{partial}" stroke="{color}" stroke-width="7"/>
    <path d="{partial}" stroke="white" stroke-width="3.5"/>
    """
}

fn draw_kept(frame: Frame, kept: Kept?) -> Html {
  points = kept?.points else return ""
  kept_line(frame.line(curve_shapes.mean(points)))
}

// It's the widest line, so it shows under a curve that hasn't changed, and on paper.
fn kept_line(path: Str) -> Html { "<path d='{path}' stroke='#8c8c8c' stroke-width='5.5'/>" }

fn cabin_line(path: Str) -> Html { "<path d='{path}' stroke='{ink}' stroke-width='3'/>" }

fn seat_line(path: Str, pen: Pen) -> Html {
  "<path d='{path}' stroke='{pen.color}' stroke-width='2' stroke-dasharray='{pen.dashes}'/>"
}

fn peak_label(frame: Frame, peak: Peak) -> Html {
  (x, y) = (frame.across(peak.point.center()), frame.down(peak.level))
  words = "{wording.whole(peak.point.center())} rpm, {wording.fixed(peak.level, 1)} dB"
  """
    <circle cx="{x}" cy="{y}" r="5" fill="{peak_ink}" stroke="white" stroke-width="2"/>
    <text x="{x}" y="{y}" dy="-20" text-anchor="middle" font-weight="bold" fill="{peak_ink}">{words}</text>
    """
}
