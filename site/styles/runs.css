/* Each run keeps one color throughout. A rejected one is hollow or dashed too. */

.hue-of-1 { color: light-dark(#2563eb, #60a5fa) }
.hue-of-2 { color: light-dark(#047857, #34d399) }
.hue-of-3 { color: light-dark(#a16207, #facc15) }
.hue-of-4 { color: light-dark(#9333ea, #c084fc) }
.hue-of-5 { color: light-dark(#db2777, #f472b6) }
.hue-of-6 { color: light-dark(#4d7c0f, #a3e635) }
.hue-of-7 { color: light-dark(#0e7490, #22d3ee) }
.hue-of-0 { color: light-dark(#78716c, #d6d3d1) }

.unused { color: var(--faint); stroke-width: 1 }
.samples { stroke-width: 4 }
.samples.rejected { opacity: 0.3 }
.ramp { stroke-width: 1.75 }
.ramp.rejected { stroke-dasharray: 2 4 }
.swatch.unused { height: 1px }
.above { translate: -50% calc(-100% - 0.35rem) }

.run-badge {
  display: inline-grid;
  place-items: center;
  min-width: 1.35rem;
  height: 1.35rem;
  border: 1.5px solid;
  border-radius: 1rem;
  background: currentColor;
  font-size: 0.75rem;
  font-weight: 700;
  line-height: 1;
  -webkit-text-fill-color: var(--surface);

  &.rejected { border-style: dashed; background: var(--surface); -webkit-text-fill-color: currentColor }
}

.run-switch {
  display: inline-flex;
  align-items: center;
  gap: 0.5rem;
  cursor: pointer;

  input { margin: 0 }
}

.run-switches {
  display: flex;
  flex-wrap: wrap;
  gap: 0.55rem 1rem;

  > span { flex-basis: 100% }
  .run-switch { gap: 0.3rem }
}
