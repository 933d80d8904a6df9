.paper {
  position: relative;
  height: 100%;
  overflow: hidden;
  border-radius: 10px;
  background: var(--paper);
  box-shadow: 0 1px 2px #0002, 0 6px 24px #3a250d14;
}

svg {
  display: block;
  width: 100%;
  height: 100%;
  cursor: crosshair;
  touch-action: none;
  user-select: none;
  border-radius: inherit;
  outline-offset: -2px;

  /* Chromium rings an SVG even when it was a click that gave it the focus. */
  &:focus:not(:focus-visible) { outline: none }
}

.selecting { cursor: default }
.erasing { cursor: url(/eraser.svg) 10 10, cell }
