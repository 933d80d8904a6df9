.choices {
  display: flex;
  flex-flow: row wrap;
  align-items: center;
  gap: 0.35rem;
  min-width: 0;
  margin: 0;
  padding: 0.35rem;
  border: 0;
  border-radius: 10px;
  background: var(--paper);
  box-shadow: 0 0 0 1px #8884, 0 2px 8px #0002;
  pointer-events: auto;

  & button { margin: 0; padding-inline: 0.6rem }
}

.points {
  display: flex;
  flex-wrap: wrap;
  align-items: center;
  gap: 0.35rem;
  margin-inline: 0.35rem 0.6rem;
  font-size: 0.875rem;
}

.point {
  color: var(--hue);

  &::before { content: ""; width: 10px; height: 10px; border-radius: 50%; background: var(--hue) }
}

/* Two rows leave most of a phone's paper clear. */
@media (max-width: 40rem) {
  .choices button { padding-inline: 0.45rem; font-size: 0.85rem }
}
