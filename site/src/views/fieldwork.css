/* The picture is as large as the window's height allows, with the panel beside it. */
.fieldwork:not([hidden]) {
  display: grid;
  grid-template-columns: minmax(0, calc((100dvh - 6rem) * 1.5)) clamp(15rem, 38vw, 20rem);
  gap: 1.5rem;
  justify-content: center;
}

.panel { display: flex; flex-direction: column; gap: 0.75rem; }
.damage { padding: 0.5rem 0.75rem; border: 1px solid var(--line); border-radius: 0.5rem; }
progress { width: 100%; }

/* A solid bar that stays in sight while the panel scrolls under it. Its shadows cover whatever
   sticks out at the panel's sides. */
.onward {
  position: sticky;
  bottom: 0;
  display: grid;
  margin-block: auto -0.75rem;
  padding-block: 0.75rem;
  border-top: 1px solid var(--line);
  background: var(--night);
  box-shadow: -0.5rem 0 var(--night), 0.5rem 0 var(--night);
}

/* An upright phone has the panel below the picture. */
@media /* upright */ (max-width: 52rem) and (orientation: portrait), (max-width: 35rem) {
  .fieldwork:not([hidden]) { grid-template-columns: minmax(0, 140dvh); gap: 1rem; }
}

/* On a phone that's on its side, only the panel scrolls, so the picture never leaves the screen. */
@media /* sideways */ (width > 35rem) and (max-height: 30rem) {
  .fieldwork:not([hidden]) { grid-template-columns: minmax(0, calc((100dvh - 3.75rem) * 1.5)) minmax(15.5rem, 38vw); gap: 1rem; }

  /* It scrolls to the screen's edge and has room for a focus ring, which the margin takes back. */
  .panel { height: calc(100dvh - 3rem); margin: 0 -0.5rem -0.75rem; padding: 0 0.5rem 0.75rem; gap: 0.5rem; overflow-y: auto; }
  .onward { bottom: -0.75rem; }
}
