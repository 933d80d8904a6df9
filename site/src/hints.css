.hint {
  margin: 0;
  color: var(--muted-foreground);
  font: italic 1rem / 1.25 var(--font-heading);
  text-shadow: 0 0 4px var(--paper), 0 0 4px var(--paper);

  &.telling { color: var(--ink); background: color-mix(in srgb, var(--paper) 85%, transparent) }
  &.centered { position: absolute; inset: 42% 1rem auto; font-size: 1.15rem; text-align: center }
  & strong { display: block; margin-bottom: 0.4rem; font-size: 2.2rem; font-weight: 400 }
}

.help { width: min(42rem, 100vw - 2rem); max-width: none }
h2:focus { outline: none }
h3 { margin-block: 0.5rem 0 }
ul { font-size: 0.875rem }
.keys { display: block; columns: 2; column-gap: 2rem }
.keys > :global(*) { break-inside: avoid }

@media (max-width: 40rem) {
  .keys { display: none }
}
