.part { display: grid; gap: 0.35rem; padding-top: 0.7rem; border-top: 1px solid var(--line); }
.score, .ends { display: flex; align-items: baseline; justify-content: space-between; }
strong { color: var(--ink); font: 2rem / 1 var(--font-heading); }
.note { color: var(--faint); font-size: 0.78rem; }
.comparison { display: grid; gap: 0.35rem; margin: 0; padding: 0; list-style: none; --swatch-size: 2.5rem; }
li { display: flex; gap: 0.6rem; align-items: center; margin: 0; line-height: 1.3; }
b { color: var(--ink); font-weight: 500; }

/* The skies keep to one row, and in a narrow panel their names take two lines. */
.skies { display: grid; grid-template-columns: repeat(4, 1fr); width: 100%; container-type: inline-size; }
button { height: auto; min-width: 0; min-height: 2rem; padding: 0.2rem; font-size: 0.8rem; line-height: 1.15; white-space: normal; }

@container (width < 19rem) {
  button { word-spacing: var(--one-word-a-line); }
}

/* The chosen one is filled, so that it can't be taken for the one with the focus. */
@media (forced-colors: none) {
  button[aria-pressed="true"] { background: var(--text); color: var(--night); }
}

input { width: 100%; margin: 0; }

/* When a sky or the slider gets the focus, it's scrolled clear of the bar that holds Next scene. */
button, input { scroll-margin-bottom: 6rem; }

/* On an upright phone the skies and the slider go right under the picture that they change, and the
   focus brings that back into view along with them. */
@media /* upright */ (max-width: 52rem) and (orientation: portrait), (max-width: 35rem) {
  .dimmer { order: -1; padding-top: 0; border-top: none; }
  button, input { scroll-margin-top: calc(100vw / 1.5 + 5rem); }
}

/* With larger text on a phone, the swatches leave room for the words. */
@media /* large-text */ (width < 20rem) {
  .comparison { --swatch-size: 1.6rem; }
  li { gap: 0.4rem; }
}

/* The panel is narrow on a phone that's on its side, and smaller swatches keep each row short. */
@media /* sideways */ (width > 35rem) and (max-height: 30rem) {
  .comparison { --swatch-size: 2rem; }
  li { gap: 0.4rem; }
}
