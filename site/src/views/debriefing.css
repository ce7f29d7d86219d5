.part { display: grid; gap: 0.35rem; padding-top: 0.7rem; border-top: 1px solid var(--line); }
.score, .ends { display: flex; align-items: baseline; justify-content: space-between; }
strong { color: var(--ink); font: 2rem / 1 var(--font-heading); }
.note { color: var(--faint); font-size: 0.78rem; }
.comparison { display: grid; gap: 0.35rem; margin: 0; padding: 0; list-style: none; --swatch-size: 2.5rem; }
li { display: flex; gap: 0.6rem; align-items: center; margin: 0; line-height: 1.3; }
b { color: var(--ink); font-weight: 500; }

/* When the slider gets the focus, it's scrolled clear of the bar that holds Next scene. */
input { width: 100%; margin: 0; scroll-margin-bottom: 6rem; }

/* On an upright phone the slider goes right under the picture that it changes. */
@media (max-width: 52rem) and (orientation: portrait), (max-width: 35rem) {
  .dimmer { order: -1; padding-top: 0; border-top: none; }
}

/* The panel is narrow on a phone that's on its side, and smaller swatches keep each row short. */
@media (width > 35rem) and (max-height: 30rem) {
  .comparison { --swatch-size: 2rem; }
}
