.handle {
  position: absolute;
  display: grid;
  place-items: center;
  width: 44px;
  height: 44px;
  padding: 0;
  translate: -50% -50%;
  border-radius: 50%;
  background: none;
  cursor: grab;
  touch-action: none;
  user-select: none;

  &:active { cursor: grabbing }
  &:hover .knob, &:focus-visible .knob { scale: 1.18 }
}

.knob {
  display: grid;
  place-items: center;
  width: 22px;
  height: 22px;
  border-radius: 50%;
  color: var(--paper);
  background: radial-gradient(var(--paper) 3px, var(--hue) 4px);
  box-shadow: 0 0 0 2px var(--paper), 0 0 0 7px color-mix(in srgb, var(--hue) 22%, transparent);
  transition: scale 120ms;

  &:has(.arrow) { background: var(--hue) }
}

.arrow { display: flex }
.arrow :global(svg) { width: 14px; height: 14px; stroke-width: 3 }

.name {
  position: absolute;
  top: 41px;
  min-width: 52px;
  text-align: center;
  color: var(--hue);
  font: italic 600 0.9rem var(--font-heading);
  text-shadow: 0 0 3px var(--paper), 0 0 3px var(--paper), 0 0 5px var(--paper);
  white-space: nowrap;
  pointer-events: none;
}

.label-above .name { top: auto; bottom: 41px }

/* A long name would hang over the side of the paper. */
.at-left .name { left: -4px }
.at-right .name { right: -4px }
