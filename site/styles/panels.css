/* What the panels share */

.panel {
  display: grid;
  grid-template-columns: minmax(0, 1fr);
  gap: 1.25rem;
  padding: clamp(0.875rem, 2vw, 1.5rem);
  border: 1px solid var(--rule);
  border-radius: 0.875rem;
  background: var(--surface);

  h3 { font-size: 1rem }
}

.panel-top {
  display: flex;
  flex-wrap: wrap;
  align-items: start;
  gap: 0.75rem 2rem;

  .finding { flex: 1 1 24rem }

  @media (width < 30rem) { button svg { display: none } }
}

.finding {
  h2 { font-size: clamp(1.3rem, 2.4vw, 1.75rem); letter-spacing: -0.02em }
  p { max-width: 56rem }
}

.caution {
  display: flex;
  gap: 0.6rem;
  padding: 0.6rem 0.8rem;
  border-radius: var(--radius);
  background: color-mix(in srgb, #eab308 14%, transparent);
  font-size: 0.875rem;

  > svg { flex: none; margin-top: 0.15rem; color: var(--caution) }
}

.blocked {
  display: grid;
  place-content: center;
  justify-items: center;
  gap: 0.75rem;
  min-height: 22rem;
  text-align: center;

  p { max-width: 30rem; color: var(--muted-foreground) }
}

.workspace {
  display: grid;
  grid-template-columns: minmax(0, 1fr) 16rem;
  align-items: start;
  gap: 1.25rem 2rem;

  @media (width < 52rem) { grid-template-columns: minmax(0, 1fr) }
}

.controls, .charts {
  display: grid;
  grid-template-columns: minmax(0, 1fr);
  gap: 1.1rem;
}

.charts { gap: 0.25rem }

.halves {
  display: grid;
  grid-template-columns: repeat(auto-fit, minmax(min(24rem, 100%), 1fr));
  align-items: start;
  gap: 1.25rem 2rem;
}

.side-by-side {
  --plot-height: 14rem;
  display: grid;
  grid-template-columns: minmax(0, 5fr) minmax(0, 3fr);
  align-items: start;
  gap: 1rem 1.5rem;

  @media (width < 68rem) { grid-template-columns: minmax(0, 1fr) }
}

.result { --plot-height: 24rem }
.overview { --plot-height: 14rem }
.pair { --plot-height: 12.5rem }
.draggable { cursor: ew-resize; touch-action: pan-y; outline: 0 }
.close-up { --plot-height: 10rem }
.repairs { max-height: 16rem }

.nudged {
  display: grid;
  grid-template-columns: minmax(0, 1fr) auto auto;
  align-items: end;
  gap: 0.4rem;
}

.presets {
  display: grid;
  gap: 0.4rem;

  [aria-pressed=true] {
    background: color-mix(in srgb, var(--primary) 12%, transparent);
    box-shadow: inset 0 0 0 1.5px var(--primary);
  }
}

.facts {
  display: grid;
  gap: 0.6rem;
  margin: 0;
  padding-top: 1rem;
  border-top: 1px solid var(--rule);
  font-size: 0.8125rem;

  div { display: flex; justify-content: space-between; gap: 1rem }
  dt { color: var(--muted-foreground); font-weight: 400 }
  dd { margin: 0; font-weight: 600; white-space: nowrap }
}

.slider {
  display: grid;
  grid-template-columns: 1fr auto;

  span { grid-area: 1 / 1 }
  output { grid-area: 1 / 2; color: var(--primary-text); font-weight: 600 }
  input, small { grid-column: 1 / -1; width: 100% }
}
