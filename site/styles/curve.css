/* The curve */

.mean { color: var(--ink); stroke-width: 2.75 }
.one-run { stroke-width: 1; opacity: 0.55 }
.spread { color: color-mix(in srgb, var(--primary-text) 24%, transparent); fill: currentColor }
.swatch.spread { height: 0.8rem }
.partial { color: var(--ink); stroke-width: 7 }
.hollow { color: var(--well); stroke-width: 3.5 }
.swatch.partial { width: 0.5rem; height: 0.5rem; border: 1.75px solid; border-radius: 50%; background: none }
.disclosure { justify-self: start }

.peaks header {
  display: flex;
  align-items: center;
  justify-content: space-between;
  gap: 1rem;

  label { display: flex; align-items: center; gap: 0.5rem; color: var(--muted-foreground) }
  select { width: 4.25rem }
}

.pointable { cursor: crosshair }

.peak {
  width: 0.7rem;
  height: 0.7rem;
  border: 2px solid var(--well);
  border-radius: 50%;
  background: var(--boom);
  translate: -50% -50%;

  span {
    position: absolute;
    bottom: 1.1rem;
    left: 50%;
    padding: 0.1rem 0.45rem;
    border-radius: 1rem;
    background: var(--surface);
    box-shadow: 0 0 0 1px var(--boom);
    color: var(--boom);
    font-weight: 700;
    translate: -50%;
  }

  &.main { z-index: 1; box-shadow: 0 0 0 6px color-mix(in srgb, var(--boom) 25%, transparent) }
  &.main span { background: var(--boom); color: var(--surface); font-size: 0.9rem }
}

.readout {
  z-index: 2;
  height: 100%;
  border-left: 1px solid var(--ink);

  div {
    position: absolute;
    bottom: 0.6rem;
    left: 0.6rem;
    width: max-content;
    max-width: 38vw;
    padding: 0.5rem 0.7rem;
    border: 1px solid var(--rule);
    border-radius: var(--radius);
    background: var(--surface);
    box-shadow: 0 4px 14px rgb(0 0 0 / 0.12);
    overflow-wrap: anywhere;
    white-space: normal;
  }

  &.flipped div { right: 0.6rem; left: auto }
  p { margin: 0 }
  p:nth-child(2) { color: var(--ink); font-size: 1.1rem; font-weight: 700 }
}

/* Several microphones. A name can be of any length. */

.microphone-switches {
  display: flex;
  flex-wrap: wrap;
  gap: 0.55rem 1rem;

  > span { flex-basis: 100% }
  label { display: inline-flex; align-items: center; gap: 0.4rem; cursor: pointer }
  input { flex: none; margin: 0 }
}

.microphone-switches, .finding, .caution { overflow-wrap: anywhere }
.seat { stroke-width: 2 }
.seat-ring { stroke-width: 7 }

.readout.overlaid {
  div { line-height: 1.25 }
  p { color: var(--ink); font-size: inherit; font-weight: 400 }
  p:first-child { font-weight: 700 }

  @media (width < 40rem) { div { padding: 0.35rem; font-size: 0.6875rem } }
}

.by-seat {
  th { padding-block: 0.6rem 0.3rem; vertical-align: bottom }
  th, th * { white-space: normal }
  th button { text-align: inherit }
}

/* The kept curve */

/* It's the widest line, so it shows under a curve that hasn't changed, and on paper. */
.kept-curve { color: light-dark(#8c8c8c, #808080); stroke-width: 5.5 }
.swatch.kept-curve { flex: none; height: 5.5px }

.old-boom { margin: -0.5rem 0 0; font-weight: 600 }

.keeping {
  display: flex;
  flex-wrap: wrap;
  align-items: center;
  gap: 0.4rem 0.75rem;
  margin-top: 0.5rem;

  .row { gap: 0.25rem }
  small { color: var(--muted-foreground); overflow-wrap: anywhere }
}
