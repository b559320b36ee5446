/* The frame */

.bench {
  max-width: 84rem;
  margin-inline: auto;
  padding: 1rem clamp(0.625rem, 2.5vw, 2rem) 3rem;
}

.bench > main {
  display: grid;
  grid-template-columns: minmax(0, 1fr);
  gap: 0.875rem;
  padding: 0;
}

.masthead {
  display: flex;
  flex-wrap: wrap;
  align-items: center;
  gap: 0.75rem;
  margin-bottom: 1rem;

  h1 { font-size: 1.2rem; line-height: 1.2 }
  hgroup { flex: 1 1 15rem; gap: 0 }
  p { margin: 0; font-size: 0.875rem }
}

.mark {
  display: grid;
  place-items: center;
  width: 2.5rem;
  height: 2.5rem;
  border-radius: 0.7rem;
  background: var(--ink);
  color: var(--paper);

  svg { width: 1.5rem; height: 1.5rem }
}

.example-note {
  display: flex;
  flex-wrap: wrap;
  align-items: center;
  gap: 0.4rem 0.9rem;
  color: var(--muted-foreground);
}

/* The row of stages */

.stages {
  display: grid;
  grid-template-columns: repeat(6, minmax(0, 1fr));
  gap: 1rem;
  overflow: visible;
  border: 0;
  box-shadow: none;

  [role=tab] {
    position: relative;
    display: grid;
    grid-template-columns: minmax(0, 1fr);
    align-items: start;
    height: auto;
    margin: 0;
    padding: 0.55rem 0.7rem;
    border: 1px solid var(--rule);
    border-radius: 0.7rem;
    background: var(--surface);
    color: var(--ink);
    text-align: start;
    transition: border-color 120ms, box-shadow 120ms;
  }

  [role=tab]:hover { border-color: var(--primary) }

  [role=tab][aria-selected=true] {
    border-color: var(--primary);
    box-shadow: 0 0 0 1.5px var(--primary);
  }

  /* An arrow leads from each stage to the next. */
  [role=tab] + [role=tab]::before {
    content: "";
    position: absolute;
    top: 50%;
    left: -0.9rem;
    width: 0.45rem;
    height: 0.45rem;
    border: solid var(--muted-foreground);
    border-width: 1.5px 1.5px 0 0;
    transform: translateY(-50%) rotate(45deg);
  }
}

.stage {
  display: grid;
  grid-template-columns: minmax(0, 1fr);
  gap: 0.15rem;

  i { margin-right: 0.4rem; color: var(--primary-text); font-style: normal }
  small { color: var(--muted-foreground); font-weight: 400; white-space: normal }
  &.waiting b { color: var(--muted-foreground) }
}

.stage .thumbnail {
  width: 100%;
  height: 2.4rem;

  path { stroke-width: 1.25 }
  .sound, .logged { stroke-width: 0.6 }
  .mean, .ramp { stroke-width: 1.75 }
  .faded { opacity: 0.25 }
}

.waiting .thumbnail { border-radius: 4px; background: var(--well) }

@media (width < 52rem) {
  .stages { grid-template-columns: repeat(3, minmax(0, 1fr)); gap: 0.5rem }
  .stages [role=tab] + [role=tab]::before { display: none }
  .stages [role=tab] { padding: 0.45rem 0.5rem }
  .stage small { font-size: 0.6875rem }
  .stage .thumbnail { height: 1.6rem }
}
