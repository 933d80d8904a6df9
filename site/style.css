@import "stet/look";

@palette { color: #b5532a; gray: warm; buttons: ink }

/* By day the sketch is ink on paper, and by night it's chalk on the café's board. */
:root {
  --font-heading: "Iowan Old Style", Palatino, Georgia, "Liberation Serif", serif;
  --desk: light-dark(#efe6d6, #171c1b);
  --paper: light-dark(#fdf9f0, #232b29);
  --ink: light-dark(#33291f, #f1ebdd);
}

.studio {
  display: grid;
  grid-template: auto minmax(0, 1fr) auto / minmax(0, 1fr);
  height: 100dvh;
  padding: 0 1rem;
  background: var(--desk);

  & > header, & > footer {
    display: flex;
    flex-wrap: wrap;
    align-items: center;
    justify-content: space-between;
    gap: 0.5rem 1.5rem;
    padding: 0.7rem 0.25rem;
  }

  & h1 { margin: 0; font-size: 1.5rem; line-height: 1.15; color: var(--ink) }
  & hgroup p { margin: 0; font-size: 0.85rem }
}

.wobble {
  display: flex;
  align-items: center;
  gap: 0.75rem;
  font: italic 1.05rem var(--font-heading);
  white-space: nowrap;

  & input { width: 16rem }
}
