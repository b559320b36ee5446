@import "stet/look";

@palette { color: #0e7490; gray: cool }

:root {
  --radius: 8px;
  --paper: light-dark(#eef2f5, #0b1117);
  --surface: light-dark(#ffffff, #131c25);
  --background: var(--surface);
  --well: light-dark(#f7f9fb, #0e161e);
  --rule: light-dark(#dbe2e9, #263341);
  --ink: light-dark(#12202c, #e8eff5);
  --boom: light-dark(#c2410c, #fb923c);
  --mended: light-dark(#7c3aed, #c4a5ff);
  --faint: light-dark(#94a3b8, #5b6b7d);
  --caution: light-dark(#854d0e, #facc15);
}

html, body {
  background: var(--paper);
  font-variant-numeric: tabular-nums;
}

/* The frame */

.bench {
  max-width: 84rem;
  margin-inline: auto;
  padding: 1rem clamp(0.625rem, 2.5vw, 2rem) 3rem;
}

.bench > main {
  display: grid;
  grid-template-columns: minmax(0, 1fr);
  gap: 0.875rem;
  padding: 0;
}

.masthead {
  display: flex;
  flex-wrap: wrap;
  align-items: center;
  gap: 0.75rem;
  margin-bottom: 1rem;

  h1 { font-size: 1.2rem; line-height: 1.2 }
  hgroup { flex: 1 1 15rem; gap: 0 }
  p { margin: 0; font-size: 0.875rem }
}

.mark {
  display: grid;
  place-items: center;
  width: 2.5rem;
  height: 2.5rem;
  border-radius: 0.7rem;
  background: var(--ink);
  color: var(--paper);

  svg { width: 1.5rem; height: 1.5rem }
}

.example-note {
  display: flex;
  flex-wrap: wrap;
  align-items: center;
  gap: 0.4rem 0.9rem;
  color: var(--muted-foreground);
}

/* The row of stages */

.stages {
  display: grid;
  grid-template-columns: repeat(6, minmax(0, 1fr));
  gap: 1rem;
  overflow: visible;
  border: 0;
  box-shadow: none;

  [role=tab] {
    position: relative;
    display: grid;
    grid-template-columns: minmax(0, 1fr);
    align-items: start;
    height: auto;
    margin: 0;
    padding: 0.55rem 0.7rem;
    border: 1px solid var(--rule);
    border-radius: 0.7rem;
    background: var(--surface);
    color: var(--ink);
    text-align: start;
    transition: border-color 120ms, box-shadow 120ms;
  }

  [role=tab]:hover { border-color: var(--primary) }

  [role=tab][aria-selected=true] {
    border-color: var(--primary);
    box-shadow: 0 0 0 1.5px var(--primary);
  }

  /* An arrow leads from each stage to the next. */
  [role=tab] + [role=tab]::before {
    content: "";
    position: absolute;
    top: 50%;
    left: -0.9rem;
    width: 0.45rem;
    height: 0.45rem;
    border: solid var(--muted-foreground);
    border-width: 1.5px 1.5px 0 0;
    transform: translateY(-50%) rotate(45deg);
  }
}

.stage {
  display: grid;
  grid-template-columns: minmax(0, 1fr);
  gap: 0.15rem;

  i { margin-right: 0.4rem; color: var(--primary-text); font-style: normal }
  small { color: var(--muted-foreground); font-weight: 400; white-space: normal }
  &.waiting b { color: var(--muted-foreground) }
}

.stage .thumbnail {
  width: 100%;
  height: 2.4rem;

  path { stroke-width: 1.25 }
  .sound, .logged { stroke-width: 0.6 }
  .mean, .ramp { stroke-width: 1.75 }
  .faded { opacity: 0.25 }
}

.waiting .thumbnail { border-radius: 4px; background: var(--well) }

@media (width < 52rem) {
  .stages { grid-template-columns: repeat(3, minmax(0, 1fr)); gap: 0.5rem }
  .stages [role=tab] + [role=tab]::before { display: none }
  .stages [role=tab] { padding: 0.45rem 0.5rem }
  .stage small { font-size: 0.6875rem }
  .stage .thumbnail { height: 1.6rem }
}

/* What the panels share */

.panel {
  display: grid;
  grid-template-columns: minmax(0, 1fr);
  gap: 1.25rem;
  padding: clamp(0.875rem, 2vw, 1.5rem);
  border: 1px solid var(--rule);
  border-radius: 0.875rem;
  background: var(--surface);

  h3 { font-size: 1rem }
}

.panel-top {
  display: flex;
  flex-wrap: wrap;
  align-items: start;
  gap: 0.75rem 2rem;

  .finding { flex: 1 1 24rem }

  @media (width < 30rem) { button svg { display: none } }
}

.finding {
  h2 { font-size: clamp(1.3rem, 2.4vw, 1.75rem); letter-spacing: -0.02em }
  p { max-width: 56rem }
}

.caution {
  display: flex;
  gap: 0.6rem;
  padding: 0.6rem 0.8rem;
  border-radius: var(--radius);
  background: color-mix(in srgb, #eab308 14%, transparent);
  font-size: 0.875rem;

  > svg { flex: none; margin-top: 0.15rem; color: var(--caution) }
}

.blocked {
  display: grid;
  place-content: center;
  justify-items: center;
  gap: 0.75rem;
  min-height: 22rem;
  text-align: center;

  p { max-width: 30rem; color: var(--muted-foreground) }
}

.workspace {
  display: grid;
  grid-template-columns: minmax(0, 1fr) 16rem;
  align-items: start;
  gap: 1.25rem 2rem;

  @media (width < 52rem) { grid-template-columns: minmax(0, 1fr) }
}

.controls, .charts {
  display: grid;
  grid-template-columns: minmax(0, 1fr);
  gap: 1.1rem;
}

.charts { gap: 0.25rem }

.halves {
  display: grid;
  grid-template-columns: repeat(auto-fit, minmax(min(24rem, 100%), 1fr));
  align-items: start;
  gap: 1.25rem 2rem;
}

.side-by-side {
  --plot-height: 14rem;
  display: grid;
  grid-template-columns: minmax(0, 5fr) minmax(0, 3fr);
  align-items: start;
  gap: 1rem 1.5rem;

  @media (width < 68rem) { grid-template-columns: minmax(0, 1fr) }
}

.result { --plot-height: 24rem }
.overview { --plot-height: 14rem }
.pair { --plot-height: 12.5rem }
.draggable { cursor: ew-resize; touch-action: pan-y; outline: 0 }
.close-up { --plot-height: 10rem }
.repairs { max-height: 16rem }

.nudged {
  display: grid;
  grid-template-columns: minmax(0, 1fr) auto auto;
  align-items: end;
  gap: 0.4rem;
}

.presets {
  display: grid;
  gap: 0.4rem;

  [aria-pressed=true] {
    background: color-mix(in srgb, var(--primary) 12%, transparent);
    box-shadow: inset 0 0 0 1.5px var(--primary);
  }
}

.facts {
  display: grid;
  gap: 0.6rem;
  margin: 0;
  padding-top: 1rem;
  border-top: 1px solid var(--rule);
  font-size: 0.8125rem;

  div { display: flex; justify-content: space-between; gap: 1rem }
  dt { color: var(--muted-foreground); font-weight: 400 }
  dd { margin: 0; font-weight: 600; white-space: nowrap }
}

.slider {
  display: grid;
  grid-template-columns: 1fr auto;

  span { grid-area: 1 / 1 }
  output { grid-area: 1 / 2; color: var(--primary-text); font-weight: 600 }
  input, small { grid-column: 1 / -1; width: 100% }
}

/* The marks on the charts. Each sets a color, which its key in a legend shares. */

:where(svg[preserveAspectRatio=none] path) {
  fill: none;
  stroke: currentColor;
  stroke-linecap: round;
  stroke-linejoin: round;
  vector-effect: non-scaling-stroke;
}

.swatch { width: 1rem; height: 3px; border-radius: 2px; background: currentColor }

.speed { color: var(--primary-text); stroke-width: 2 }
.sound { color: var(--boom); stroke-width: 1.25 }
.logged { color: var(--boom); stroke-width: 1 }
.cursor { color: var(--ink); stroke-width: 1; stroke-dasharray: 3 4 }
.unknown { color: color-mix(in srgb, var(--faint) 30%, transparent); fill: currentColor }
.throttle { color: color-mix(in srgb, var(--primary-text) 30%, transparent); fill: currentColor }
.swatch.unknown, .swatch.throttle { height: 0.8rem }

.pulse { stroke-width: 3 }
.before { color: var(--faint) }
.kept { color: var(--primary-text) }
.removed { color: var(--boom) }
.restored { color: var(--mended) }
.pulse.removed, .pulse.restored { stroke-width: 5 }
.row-name { translate: 0.5rem -125%; font-weight: 600 }

/* Each run keeps one color throughout. A rejected one is hollow or dashed too. */

.hue-of-1 { color: light-dark(#2563eb, #60a5fa) }
.hue-of-2 { color: light-dark(#047857, #34d399) }
.hue-of-3 { color: light-dark(#a16207, #facc15) }
.hue-of-4 { color: light-dark(#9333ea, #c084fc) }
.hue-of-5 { color: light-dark(#db2777, #f472b6) }
.hue-of-6 { color: light-dark(#4d7c0f, #a3e635) }
.hue-of-7 { color: light-dark(#0e7490, #22d3ee) }
.hue-of-0 { color: light-dark(#78716c, #d6d3d1) }

.unused { color: var(--faint); stroke-width: 1 }
.samples { stroke-width: 4 }
.samples.rejected { opacity: 0.3 }
.ramp { stroke-width: 1.75 }
.ramp.rejected { stroke-dasharray: 2 4 }
.swatch.unused { height: 1px }
.above { translate: -50% calc(-100% - 0.35rem) }

.run-badge {
  display: inline-grid;
  place-items: center;
  min-width: 1.35rem;
  height: 1.35rem;
  border: 1.5px solid;
  border-radius: 1rem;
  background: currentColor;
  font-size: 0.75rem;
  font-weight: 700;
  line-height: 1;
  -webkit-text-fill-color: var(--surface);

  &.rejected { border-style: dashed; background: var(--surface); -webkit-text-fill-color: currentColor }
}

.run-switch {
  display: inline-flex;
  align-items: center;
  gap: 0.5rem;
  cursor: pointer;

  input { margin: 0 }
}

.run-switches {
  display: flex;
  flex-wrap: wrap;
  gap: 0.55rem 1rem;

  > span { flex-basis: 100% }
  .run-switch { gap: 0.3rem }
}

/* The curve */

.mean { color: var(--ink); stroke-width: 2.75 }
.one-run { stroke-width: 1; opacity: 0.55 }
.spread { color: color-mix(in srgb, var(--primary-text) 24%, transparent); fill: currentColor }
.swatch.spread { height: 0.8rem }
.partial { color: var(--ink); stroke-width: 7 }
.hollow { color: var(--well); stroke-width: 3.5 }
.swatch.partial { width: 0.5rem; height: 0.5rem; border: 1.75px solid; border-radius: 50%; background: none }
.disclosure { justify-self: start }

.peaks header {
  display: flex;
  align-items: center;
  justify-content: space-between;
  gap: 1rem;

  label { display: flex; align-items: center; gap: 0.5rem; color: var(--muted-foreground) }
  select { width: 4.25rem }
}

.pointable { cursor: crosshair }

.peak {
  width: 0.7rem;
  height: 0.7rem;
  border: 2px solid var(--well);
  border-radius: 50%;
  background: var(--boom);
  translate: -50% -50%;

  span {
    position: absolute;
    bottom: 1.1rem;
    left: 50%;
    padding: 0.1rem 0.45rem;
    border-radius: 1rem;
    background: var(--surface);
    box-shadow: 0 0 0 1px var(--boom);
    color: var(--boom);
    font-weight: 700;
    translate: -50%;
  }

  &.main { z-index: 1; box-shadow: 0 0 0 6px color-mix(in srgb, var(--boom) 25%, transparent) }
  &.main span { background: var(--boom); color: var(--surface); font-size: 0.9rem }
}

.readout {
  z-index: 2;
  height: 100%;
  border-left: 1px solid var(--ink);

  div {
    position: absolute;
    bottom: 0.6rem;
    left: 0.6rem;
    width: max-content;
    max-width: 38vw;
    padding: 0.5rem 0.7rem;
    border: 1px solid var(--rule);
    border-radius: var(--radius);
    background: var(--surface);
    box-shadow: 0 4px 14px rgb(0 0 0 / 0.12);
  }

  &.flipped div { right: 0.6rem; left: auto }
  p { margin: 0 }
  p:nth-child(2) { color: var(--ink); font-size: 1.1rem; font-weight: 700 }
}
