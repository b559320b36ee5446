// The chart that every stage draws in. Its shapes are SVG that's stretched to fit, and its words
// are HTML that's placed by percentages, so they stay readable at any width.
import ./frame { Dot, Frame, side }
import ./pens { Pen }

// `children` are SVG shapes, and `labels` are Pins. Other attributes go to the plotting area.
pub view Plot(
  frame: Frame,
  label: Str,
  x_title: Str,
  y_title: Str,
  has_y_ticks: Bool = true,
  children: view(),
  labels: view(),
  ...div,
) {
  live x_ticks = frame.x.ticks(12)
  live y_ticks = if has_y_ticks { frame.y.ticks() } else { [] }

  <figure class="plot" aria-label={label}>
    <span class="axis-title">{y_title}</span>
    <div class="area" ...>
      <svg viewBox="0 0 {side} {side}" preserveAspectRatio="none" aria-hidden="true">
        <path class="grid" d={@x_ticks.map(tick => frame.upright(tick.value)).join("")}/>
        <path class="grid" d={@y_ticks.map(tick => frame.level(tick.value)).join("")}/>
        children()
      </svg>
      <div
        class="x-ticks"
        class.crowded={@x_ticks.size > 5 or @x_ticks.any(tick => tick.label.size > 7)}
        aria-hidden="true"
      >
        for i, tick in @x_ticks key i {
          <span style.left="{frame.across(tick.value) / 10.0}%">{tick.label}</span>
        }
      </div>
      <div class="y-ticks" aria-hidden="true">
        for i, tick in @y_ticks key i {
          <span style.top="{frame.down(tick.value) / 10.0}%">{tick.label}</span>
        }
      </div>
      labels()
    </div>
    <span class="axis-title x-title">{x_title}</span>
  </figure>
}

// Puts words at a place in a Plot.
pub view Pin(frame: Frame, at: Dot, children: view(), ...div) {
  <div
    class="pin"
    style.left="{frame.across(at.x) / 10.0}%"
    style.top="{frame.down(at.y) / 10.0}%"
    ...
  >
    children()
  </div>
}

// Shades a Plot from top to bottom, between two values.
pub view Strip(frame: Frame, from: F64, to: F64, ...rect) {
  <rect
    x={frame.across(from)}
    width={frame.across(to) - frame.across(from)}
    y="0"
    height={side}
    ...
  />
}

// Gives its paths a Pen's color. The dashes are left to each.
pub view Inked(pen: Pen, children: view(), ...g) {
  <g style.color="light-dark({pen.color}, {pen.on_dark})" ...>children()</g>
}

// Says what a Plot's marks mean. Each child is a Key.
pub view Legend(children: view()) {
  <ul class="legend">children()</ul>
}

pub view Key(mark: Literal, children: view()) {
  <li><i class="swatch {mark}"></i>children()</li>
}

pub view PenKey(pen: Pen, children: view()) {
  <li>
    <svg class="stroke" viewBox="0 0 40 4" preserveAspectRatio="none" aria-hidden="true">
      <Inked pen={pen}><path class="seat" d="M1 2H39" stroke-dasharray={pen.dashes}/></Inked>
    </svg>
    children()
  </li>
}
