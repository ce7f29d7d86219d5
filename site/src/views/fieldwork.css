/* The picture is as large as the window's height allows, with the panel beside it. */
.fieldwork:not([hidden]) {
  display: grid;
  grid-template-columns: minmax(0, max(30rem, (100dvh - 6rem) * 1.5)) 20rem;
  gap: 1.5rem;
  justify-content: center;
}

.stage { position: relative; align-self: start; overflow: hidden; border-radius: 0.5rem; background: black; }
canvas { display: block; width: 100%; height: auto; }
.notice { position: absolute; inset: 0; display: grid; gap: 1rem; place-content: center; justify-items: center; margin: 0; padding: 1rem; }
.panel { display: flex; flex-direction: column; gap: 0.75rem; }
.damage { padding: 0.5rem 0.75rem; border: 1px solid var(--line); border-radius: 0.5rem; }
progress { width: 100%; }

/* It stays in sight while the panel does. */
.onward { position: sticky; bottom: 0.75rem; margin-top: auto; flex: none; }

@media (max-width: 52rem) {
  .fieldwork:not([hidden]) { grid-template-columns: minmax(0, 140dvh); gap: 1rem; }
  .stage { margin-inline: -1rem; border-radius: 0; }
}
