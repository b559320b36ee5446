// Turns data into SVG paths.
import ./axis { Axis }

// On the page, a chart is drawn in a square of this size, which is stretched to fit.
pub const side = 1000.0

// Longer lines are thinned, since a screen couldn't show the difference.
const most_dots = 4000

pub data Dot { x: F64, y: F64 }

pub data Frame { x: Axis, y: Axis, width: F64 = side, height: F64 = side }

pub fn Frame.across(self, x: F64) -> F64 { (@x.share(x) * @width).round_to(1) }

// A spike is cut off a little outside the chart.
pub fn Frame.down(self, y: F64) -> F64 {
  (@height - @y.share(y).clamp(-0.1, 1.1) * @height).round_to(1)
}

fn Frame.place(self, dot: Dot) -> Text { "{@across(dot.x)} {@down(dot.y)}" }

// A line through the dots, which breaks wherever one is missing. A dot on its own still shows.
pub fn Frame.line(self, dots: [Dot?]) -> Text {
  var path = ""
  for stretch in stretches(dots) {
    path.add("M{thin(stretch).map(dot => @place(dot)).join("L")}")
    if stretch.size == 1 { path.add("h0") }
  }

  path
}

pub fn Frame.upright(self, x: F64) -> Text { "M{@across(x)} 0L{@across(x)} {@height}" }

pub fn Frame.level(self, y: F64) -> Text { "M0 {@down(y)}H{@width}" }

// Each is a line of no length, which a round cap turns into a dot that stretching can't distort.
pub fn Frame.dots(self, dots: [Dot]) -> Text { thin(dots).map(dot => "M{@place(dot)}h0").join("") }

// The area between two lines, which are given as pairs of dots. It breaks as a line does.
pub fn Frame.ribbon(self, edges: [(Dot, Dot)?]) -> Text {
  var path = ""
  for stretch in stretches(edges) {
    outline = stretch.map(edge => edge.0) + stretch.map(edge => edge.1).reversed()
    path.add("M{outline.map(dot => @place(dot)).join("L")}Z")
  }

  path
}

// Splits a list at its holes.
fn stretches<T: Copy>(items: [T?]) -> List<List<T>> {
  var found = List<List<T>>(), current = List<T>()
  for item in items {
    if item is some(present) {
      current.push(present)
    } else if not current.is_empty() {
      found.push(replace(edit current, []))
    }
  }

  if not current.is_empty() { found.push(current) }
  found
}

// Keeps the lowest and the highest of each group of dots, so that no spike is lost.
fn thin(dots: [Dot]) -> List<Dot> {
  if dots.size <= most_dots { return dots }
  var kept = List<Dot>()
  for group in dots.chunks(dots.size.ceil_div(most_dots / 2)) {
    lowest = group.min_by(dot => dot.y) else continue
    highest = group.max_by(dot => dot.y) else continue
    kept.extend(if lowest.x <= highest.x { [lowest, highest] } else { [highest, lowest] })
  }

  kept
}
