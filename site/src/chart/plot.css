.plot {
  display: grid;
  gap: 0.4rem;
  margin: 0;
  color: var(--muted-foreground);
  font-size: 0.75rem;
}

.area {
  position: relative;
  height: var(--plot-height, 21rem);
  margin: 0 0.25rem 1.1rem 2.9rem;
  border-radius: 4px;
  background: var(--well);
  user-select: none;
}

svg {
  position: absolute;
  width: 100%;
  height: 100%;
}

.grid { stroke: var(--rule); stroke-width: 1 }
.axis-title { font-weight: 600 }
.x-title { text-align: end }

.x-ticks span { position: absolute; top: 100%; translate: -50% 0.25rem }
.y-ticks span { position: absolute; right: 100%; translate: -0.4rem -50% }

.pin {
  position: absolute;
  white-space: nowrap;
  pointer-events: none;
}

.legend {
  display: flex;
  flex-wrap: wrap;
  gap: 0.3rem 1.1rem;
  margin: 0;
  padding: 0;
  color: var(--muted-foreground);
  font-size: 0.8125rem;
  list-style: none;

  li { display: flex; align-items: center; gap: 0.4rem; margin: 0; overflow-wrap: anywhere }
  .stroke { position: static; flex: none; width: 40px; height: 4px }
}

/* Where there's room, a legend shares the line of the axis's title. */
@media (width >= 64rem) {
  .legend { margin: -1.4rem 10rem 0 2.9rem }
}

@media (width < 40rem) {
  .area { height: calc(var(--plot-height, 21rem) * 0.8); margin-left: 2.4rem }
  .crowded span:nth-child(even) { display: none }
}
