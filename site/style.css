@import "stet/look";

@palette { color: #0e7490; gray: cool }

:root {
  --radius: 8px;
  --paper: light-dark(#eef2f5, #0b1117);
  --surface: light-dark(#ffffff, #131c25);
  --well: light-dark(#f7f9fb, #0e161e);
  --rule: light-dark(#dbe2e9, #263341);
  --ink: light-dark(#12202c, #e8eff5);
  --boom: light-dark(#c2410c, #fb923c);
  --caution: light-dark(#854d0e, #facc15);
}

html, body {
  background: var(--paper);
  font-variant-numeric: tabular-nums;
}

/* The frame */

.bench {
  max-width: 84rem;
  margin-inline: auto;
  padding: 1rem clamp(0.625rem, 2.5vw, 2rem) 3rem;
}

.bench > main {
  display: grid;
  grid-template-columns: minmax(0, 1fr);
  gap: 0.875rem;
  padding: 0;
}

.masthead {
  display: flex;
  flex-wrap: wrap;
  align-items: center;
  gap: 0.75rem;
  margin-bottom: 1rem;

  h1 { font-size: 1.2rem; line-height: 1.2 }
  hgroup { flex: 1 1 15rem; gap: 0 }
  p { margin: 0; font-size: 0.875rem }
}

.mark {
  display: grid;
  place-items: center;
  width: 2.5rem;
  height: 2.5rem;
  border-radius: 0.7rem;
  background: var(--ink);
  color: var(--paper);

  svg { width: 1.5rem; height: 1.5rem }
}

/* What the panels share */

.panel {
  display: grid;
  grid-template-columns: minmax(0, 1fr);
  gap: 1.25rem;
  padding: clamp(0.875rem, 2vw, 1.5rem);
  border: 1px solid var(--rule);
  border-radius: 0.875rem;
  background: var(--surface);

  h3 { font-size: 1rem }
}

.finding {
  h2 { font-size: clamp(1.3rem, 2.4vw, 1.75rem); letter-spacing: -0.02em }
  p { max-width: 56rem }
}

.caution {
  display: flex;
  gap: 0.6rem;
  padding: 0.6rem 0.8rem;
  border-radius: var(--radius);
  background: color-mix(in srgb, #eab308 14%, transparent);
  font-size: 0.875rem;

  > svg { flex: none; margin-top: 0.15rem; color: var(--caution) }
}
