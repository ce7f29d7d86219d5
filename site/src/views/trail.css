.trail { display: flex; gap: 1.25rem; margin: 0; padding: 0; list-style: none; --swatch-size: 0.8rem; }
li, .progress { display: grid; gap: 0.2rem; justify-items: center; margin: 0; color: var(--faint); }
li[aria-current], .progress { color: var(--ink); }
.name { font-size: 0.72rem; line-height: 1; white-space: nowrap; }
.waypoints { display: flex; gap: 0.25rem; }
.ahead { width: var(--swatch-size); height: var(--swatch-size); border: 1px solid #484848; border-radius: var(--pebble); }
.here { border: 2px solid var(--ink); }

.trial { align-items: center; }
.rounds { display: flex; gap: 0.75rem; }

@media /* compact */ (max-width: 64rem) {
  .trial { --swatch-size: 0.55rem; }
  .trial .waypoints { gap: 0.1rem; }
  .rounds { gap: 0.3rem; }
}

@media /* narrow */ (max-width: 52rem) {
  .trail { order: 1; flex-basis: 100%; flex-wrap: wrap; justify-content: space-between; gap: 0.4rem 0; }
}

/* With larger text on a phone, the stations keep to one row, in two lines each. */
@media /* large-text */ (width < 20rem) {
  li { width: min-content; --swatch-size: 3.5vw; }
  li .waypoints { gap: 1vw; }
  li .name { text-align: center; white-space: normal; word-spacing: var(--one-word-a-line); }
}

@media /* sideways */ (width > 35rem) and (max-height: 30rem) {
  .trail { order: 0; flex-basis: auto; flex-wrap: nowrap; gap: 0.6rem; }
}
