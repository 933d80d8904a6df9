.choices {
  display: flex;
  flex-flow: row wrap;
  align-items: center;
  gap: 0.35rem;
  min-width: 0;
  margin: 0;
  padding: 0.35rem;
  border: 0;
  border-radius: 10px;
  background: var(--desk);
  box-shadow: 0 0 0 1px #8884, 0 2px 8px #0002;
  pointer-events: auto;

  & button { margin: 0; padding-inline: 0.6rem }
}
