path {
  fill: none;
  stroke-linecap: round;
  stroke-linejoin: round;
  vector-effect: non-scaling-stroke;
}

.stroke, .trace { stroke: var(--ink); stroke-width: var(--nib) }
.stroke { transition: stroke 300ms }
.tinted .stroke { stroke: var(--hue, var(--ink)) }
.selected { stroke-width: calc(var(--nib) + 1px) }
.halo { stroke: var(--glow); stroke-width: calc(var(--nib) + 10px) }
.cursor { stroke: var(--ink); stroke-width: calc(var(--nib) + 18px); opacity: 0.25 }
.box { stroke: var(--ink); stroke-dasharray: 5 4; fill: var(--glow); fill-opacity: 0.15 }
.badge-kept { stroke: var(--ink); stroke-width: 9px; stroke-linecap: square }
.badge-given { stroke: var(--hue, var(--ink)); stroke-width: 11px }
.rubbed { opacity: 0.15 }
.seat, .top { fill: var(--wash) }

.rays {
  stroke: var(--hue);
  opacity: 0.17;
  transition: opacity 150ms;

  /* So many parallel lines would look like rain, so they only show when they're asked for. */
  &.upright { opacity: 0 }
  &.highlighted { opacity: 0.42 }
}

.sight { stroke: var(--hue); stroke-dasharray: 6 5; opacity: 0.4 }

.horizon { stroke: var(--ink); stroke-dasharray: 2 7; opacity: 0.55 }

text {
  fill: var(--muted-foreground);
  font: italic 0.85rem var(--font-heading);
  text-anchor: middle;
}
