// Reads a chart back as a person would, by going from its marks to the labels on its axes.
import test_tabs { BrowserTab, css }
import ../chart/frame { Dot }

pub const curve_chart = "Sound level against engine speed"

fn number(text: Str) -> F64 {
  text.replace(",", "").to_float() else panic("{text} is no number")
}

data Scale { start: F64 = 0.0, per_unit: F64 = 0.0 }

fn Scale.value_at(self, place: F64) -> F64 { @start + place * @per_unit }

// The scale of the axis "x" or "y", going by its first two ticks. It reads 0 if it has none.
fn read_scale(tab: BrowserTab, chart: Str, axis: Str) -> Scale {
  if tab.count(css("{chart} .{axis}-ticks span")) == 0 { return Scale {} }
  ticks = List.filled_by(2, index => {
    tick = css("{chart} .{axis}-ticks span:nth-child({index + 1})")
    style = tab.attribute(tick, "style") else panic("a tick has a place")
    percent = style.cut(':').1?.cut('%').0 else panic("it's a percentage")
    (number(percent.trim()) * 10.0, number(tab.texts(tick)[0]))
  })

  per_unit = (ticks[1].1 - ticks[0].1) / (ticks[1].0 - ticks[0].0)
  Scale { start: ticks[0].1 - ticks[0].0 * per_unit, per_unit }
}

// The unbroken pieces of the path that `mark` selects, in the chart that has this label.
pub fn read_path(tab: BrowserTab, label: Str, mark: Str) -> List<List<Dot>> {
  chart = "figure[aria-label='{label}']"
  (x, y) = (read_scale(tab, chart, "x"), read_scale(tab, chart, "y"))
  path = tab.attribute(css("{chart} path{mark}"), "d") else panic("there's no such path")
  pieces = path.replace("h0", "").replace("Z", "").split('M').list().filter(it => not it.is_empty())
  pieces.map(piece => piece.split('L').list().map(pair => {
    [across, down] = pair.words().list().map(number) else panic("a place is two numbers")
    Dot { x: x.value_at(across), y: y.value_at(down) }
  }))
}

// The place that the pin which `mark` selects is pointing at.
pub fn read_pin(tab: BrowserTab, label: Str, mark: Str) -> Dot {
  chart = "figure[aria-label='{label}']"
  (area, pin) = (tab.bounding_box(css("{chart} .area")), tab.bounding_box(css("{chart} {mark}")))
  Dot {
    x: read_scale(tab, chart, "x")
      .value_at((pin.x + pin.width / 2.0 - area.x) / area.width * 1000.0),
    y: read_scale(tab, chart, "y")
      .value_at((pin.y + pin.height / 2.0 - area.y) / area.height * 1000.0),
  }
}

// Where the strip that `mark` selects begins and ends.
pub fn read_strip(tab: BrowserTab, label: Str, mark: Str) -> (F64, F64) {
  chart = "figure[aria-label='{label}']"
  left = number(tab.attribute(css("{chart} rect{mark}"), "x") else "")
  width = number(tab.attribute(css("{chart} rect{mark}"), "width") else "")
  x = read_scale(tab, chart, "x")
  (x.value_at(left), x.value_at(left + width))
}

// The level of one of the Curve stage's lines at a band's center, to a tenth of a dB.
pub fn drawn_at(tab: BrowserTab, mark: Str, rpm: F64) -> Text {
  dots = read_path(tab, curve_chart, mark).flatten()
  dots.first_where(dot => dot.x.is_near(rpm, 5.0))?.y.to_fixed(1) else "gap"
}
