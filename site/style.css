@import "stet/look";

@palette { color: #808080; gray: neutral; buttons: ink }

/* The layouts. Plain rules are for a wide window, with the panel beside the picture, and these change
   them. Several can apply at once. Widths are in rems, so they grow with the browser's text.

   compact: (max-width: 64rem)
     A trial's trail shrinks, to stay in the masthead's row.
   narrow: (max-width: 52rem)
     The trail gets a row of its own, and each of the report's scales goes under its title.
   squeezed: (35rem < width < 45rem)
     The panel has little room beside the picture.
   upright: (max-width: 52rem) and (orientation: portrait), (max-width: 35rem)
     A phone that's upright. The panel goes below the picture.
   sideways: (width > 35rem) and (max-height: 30rem)
     A phone on its side. The masthead is low, and only the panel scrolls.
   large-text: (width < 20rem)
     A phone is this narrow only with larger text. Words wrap, and what's beside them shrinks.

   CSS can't name a query, so each view's sheet repeats those that it needs, with the name in a
   comment. test/layouts.mjs checks that they all match this list. */

/* The page is dark and has no color of its own, so that the eye adapts to the picture. */
:root {
  --font-heading: "Iowan Old Style", "Palatino Linotype", Palatino, Georgia, serif;
  --night: #0c0c0c;
  --line: #303030;
  --faint: #8a8a8a;
  --text: #ababab;
  --ink: #dcdcdc;
  --pebble: 52% 48% 42% 58% / 58% 50% 50% 42%;

  /* As a word-spacing, this makes each space wider than any line, so the text breaks at every one. */
  --one-word-a-line: 100vw;
}

body, .page { background: var(--night); }
.page { min-height: 100dvh; padding: 0 1.5rem 1.5rem; color: var(--text); }
h1, h2, h3 { margin: 0; font-family: var(--font-heading); color: var(--ink); font-weight: 400; }
h1 { font-size: 1.3rem; font-style: italic; }
h2 { font-size: 1.7rem; line-height: 1.2; }
h3 { font-size: 1.25rem; }
p { margin: 0; }

.masthead {
  display: flex;
  flex-wrap: wrap;
  gap: 0.6rem 1rem;
  align-items: center;
  justify-content: space-between;
  min-height: 4.5rem;
  padding-block: 0.75rem;
}

.eyebrow { color: var(--faint); font-size: 0.75rem; letter-spacing: 0.08em; text-transform: uppercase; }

@media /* narrow */ (max-width: 52rem) {
  .page { padding-inline: 1rem; }
}

/* With larger text on a phone, the title takes two lines, so that the tools can stay beside it. */
@media /* large-text */ (width < 20rem) {
  .masthead { column-gap: 0; }
  h1 { flex: 1; font-size: 1.05rem; line-height: 1.1; }
}

/* A phone that's on its side has no height to spare, so the masthead keeps to one low row. */
@media /* sideways */ (width > 35rem) and (max-height: 30rem) {
  .page { padding: 0 1rem 0.75rem; }
  .masthead { flex-wrap: nowrap; min-height: 3rem; padding-block: 0; }
  h1 { font-size: 1.05rem; line-height: 1.1; }
  h2 { font-size: 1.4rem; }
}
