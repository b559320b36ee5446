// Reads a chart back as a person would, by going from its marks to the labels on its axes.
import test_tabs { BrowserTab, css }
import ./frame { Dot }

fn number(text: Str) -> F64 {
  text.replace(",", "").to_float() else panic("{text} is no number")
}

// The value that's at a place along the axis "x" or "y", going by its first two ticks.
fn read_axis(tab: BrowserTab, chart: Str, axis: Str, places: [F64]) -> List<F64> {
  ticks = List.filled_by(2, index => {
    tick = css("{chart} .{axis}-ticks span:nth-child({index + 1})")
    style = tab.attribute(tick, "style") else panic("a tick has a place")
    percent = style.cut(':').1?.cut('%').0 else panic("it's a percentage")
    (number(percent.trim()) * 10.0, number(tab.texts(tick)[0]))
  })

  per_unit = (ticks[1].1 - ticks[0].1) / (ticks[1].0 - ticks[0].0)
  places.map(place => ticks[0].1 + (place - ticks[0].0) * per_unit)
}

// The unbroken pieces of the path that `mark` selects, in the chart that has this label.
pub fn read_path(tab: BrowserTab, label: Str, mark: Str) -> List<List<Dot>> {
  chart = "figure[aria-label='{label}']"
  path = tab.attribute(css("{chart} path{mark}"), "d") else panic("there's no such path")
  pieces = path.replace("h0", "").replace("Z", "").split('M').list().filter(it => not it.is_empty())
  pieces.map(piece => {
    pairs = piece.split('L').list().map(pair => pair.words().list().map(number))
    xs = read_axis(tab, chart, "x", pairs.map(pair => pair[0]))
    ys = read_axis(tab, chart, "y", pairs.map(pair => pair[1]))
    List.filled_by(pairs.size, index => Dot { x: xs[index], y: ys[index] })
  })
}

// Where the strip that `mark` selects begins and ends.
pub fn read_strip(tab: BrowserTab, label: Str, mark: Str) -> (F64, F64) {
  chart = "figure[aria-label='{label}']"
  left = number(tab.attribute(css("{chart} rect{mark}"), "x") else "")
  width = number(tab.attribute(css("{chart} rect{mark}"), "width") else "")
  ends = read_axis(tab, chart, "x", [left, left + width])
  (ends[0], ends[1])
}
