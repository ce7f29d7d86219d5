.station { display: grid; gap: 0.5rem; margin-top: 0.5rem; padding-top: 1rem; border-top: 1px solid var(--line); }
.cues { display: grid; grid-template-columns: 1fr 1fr; gap: 0.4rem; margin: 0.25rem 0 0; padding: 0; list-style: none; }

li {
  display: flex;
  gap: 0.5rem;
  align-items: center;
  margin: 0;
  padding: 0.35rem 0.65rem;
  border: 1px solid var(--line);
  border-radius: 0.4rem;
  background: #1c1c1c;
  color: var(--ink);
  font-size: 0.85rem;
  white-space: nowrap;
}

.gone { border-style: dashed; background: none; color: var(--faint); }
.hint { margin-top: auto; color: var(--faint); font-size: 0.85rem; }

/* Beside the picture in a narrow window, two missing cues only just fit in a row. */
@media /* squeezed */ (35rem < width < 45rem) {
  li { gap: 0.25rem; padding-inline: 0.35rem; }
}

/* With larger text on a phone, they don't fit at all. */
@media /* large-text */ (width < 20rem) {
  .cues { grid-template-columns: 1fr; }
}
