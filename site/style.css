@import "stet/look";

@palette { color: #b5532a; gray: warm; buttons: ink }

/* By day the sketch is ink on paper, and by night it's chalk on the café's board. */
:root {
  --font-heading: "Iowan Old Style", Palatino, Georgia, "Liberation Serif", serif;
  --desk: light-dark(#efe6d6, #171c1b);
  --paper: light-dark(#fdf9f0, #232b29);
  --ink: light-dark(#33291f, #f1ebdd);
  --wash: light-dark(#e9ae4b55, #e9b45e38);
  --glow: light-dark(#ffd84d, #75682c);
}

.hue-red { --hue: light-dark(#b8432b, #ff9a80) }
.hue-gold { --hue: light-dark(#946200, #f2c55c) }
.hue-blue { --hue: light-dark(#27649f, #8cc2f7) }
.hue-green { --hue: light-dark(#36664a, #9ad6ad) }
.hue-violet { --hue: light-dark(#7449a8, #c9a7f5) }
.hue-pink { --hue: light-dark(#b33677, #f79ac8) }

.studio {
  display: grid;
  grid-template: auto minmax(0, 1fr) auto / minmax(0, 1fr);
  height: 100dvh;
  padding: 0 1rem;
  background: var(--desk);

  & > header, & > footer {
    display: flex;
    flex-wrap: wrap;
    align-items: center;
    justify-content: space-between;
    gap: 0.5rem 1.5rem;
    padding: 0.7rem 0.25rem;
  }

  & > main { position: relative }
  & h1 { margin: 0; font-size: 1.5rem; line-height: 1.15; color: var(--ink) }
  & hgroup p { margin: 0; font-size: 0.85rem }
}

.over-paper {
  position: absolute;
  inset: 0;
  display: flex;
  flex-direction: column;
  align-items: start;
  justify-content: end;
  gap: 0.5rem;
  padding: 0 8.5rem 0.8rem 1rem;
  pointer-events: none;
}

.wobble {
  display: flex;
  align-items: center;
  gap: 0.75rem;
  font: italic 1.05rem var(--font-heading);
  white-space: nowrap;

  & input { flex: 1; width: 16rem; min-width: 0 }
}

.toolbar {
  display: flex;
  align-items: center;
  gap: 1rem;
  margin-inline-start: auto;

  & .group { display: flex; gap: 2px }
  & .icon[aria-pressed="true"] { background: var(--paper); box-shadow: 0 0 0 1px #8886, 0 1px 2px #0002 }
}

.legend {
  display: flex;
  flex-wrap: wrap;
  gap: 0.1rem 1.1rem;
  margin: 0;
  padding: 0;
  list-style: none;
  font-size: 0.85rem;
  color: var(--muted-foreground);

  & li { margin: 0 }
  & b { color: var(--hue) }

  & li::before {
    content: "";
    display: inline-block;
    width: 14px;
    height: 3px;
    margin-right: 0.4rem;
    border-radius: 2px;
    vertical-align: middle;
    background: var(--hue, var(--ink));
  }

  & .seats::before {
    height: 9px;
    border: 1.5px solid var(--ink);
    border-radius: 50%;
    background: var(--wash);
  }
}

/* On a phone, New goes beside the title, and the tools and the slider get a row each. */
@media (max-width: 40rem) {
  .studio {
    padding: 0 0.5rem;

    & > header, & > footer { gap: 0.4rem; padding: 0.5rem 0.25rem }
    & h1 { font-size: 1.2rem }
    & hgroup p { display: none }
  }

  .toolbar { order: 1; width: 100%; justify-content: space-between; gap: 0 }
  .toolbar .icon { width: 2.3rem; min-width: 0 }
  .wobble { width: 100% }

  /* The choices need the paper's whole width, so they go above the zoom buttons. */
  .over-paper:has([role="group"]) { padding: 0 0.5rem 3.6rem }

  /* Room is kept for two lines, so that the paper doesn't jump as the legend grows. */
  .legend { min-height: 2.5rem; font-size: 0.8rem }
}

@media (max-height: 30rem) {
  .studio > header, .studio > footer { padding-block: 0.3rem }
  .studio hgroup p { display: none }
}
