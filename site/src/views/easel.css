.easel { position: relative; align-self: start; overflow: hidden; border-radius: 0.5rem; background: black; }
canvas { display: block; width: 100%; height: auto; }
.notice { position: absolute; inset: 0; display: grid; gap: 1rem; place-content: center; justify-items: center; margin: 0; padding: 1rem; }

/* On an upright phone, the picture runs to the screen's edges. */
@media /* upright */ (max-width: 52rem) and (orientation: portrait), (max-width: 35rem) {
  .easel { margin-inline: -1rem; border-radius: 0; }
}
