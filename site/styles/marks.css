/* The marks on the charts. Each sets a color, which its key in a legend shares. */

:where(svg[preserveAspectRatio=none] path) {
  fill: none;
  stroke: currentColor;
  stroke-linecap: round;
  stroke-linejoin: round;
  vector-effect: non-scaling-stroke;
}

.swatch { width: 1rem; height: 3px; border-radius: 2px; background: currentColor }

.speed { color: var(--primary-text); stroke-width: 2 }
.sound { color: var(--boom); stroke-width: 1.25 }
.logged { color: var(--boom); stroke-width: 1 }
.cursor { color: var(--ink); stroke-width: 1; stroke-dasharray: 3 4 }
.unknown { color: color-mix(in srgb, var(--faint) 30%, transparent); fill: currentColor }
.throttle { color: color-mix(in srgb, var(--primary-text) 30%, transparent); fill: currentColor }
.swatch.unknown, .swatch.throttle { height: 0.8rem }

.pulse { stroke-width: 3 }
.before { color: var(--faint) }
.kept { color: var(--primary-text) }
.removed { color: var(--boom) }
.restored { color: var(--mended) }
.pulse.removed, .pulse.restored { stroke-width: 5 }
.row-name { translate: 0.5rem -125%; font-weight: 600 }
