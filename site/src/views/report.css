.report { display: grid; gap: 1.5rem; max-width: 60rem; margin: 1rem auto 0; }
header { display: grid; gap: 0.5rem; }
h2 { font-size: clamp(1.8rem, 4vw, 2.8rem); outline: none; }
.caveat, .summary { font-size: 1.05rem; }
.caveat { color: var(--ink); }
strong { color: var(--ink); font: 1.6rem / 1.1 var(--font-heading); }
small, footer p { color: var(--faint); }

.stations { display: grid; gap: 0.6rem; }
.station { display: grid; grid-template: "name scale score" / 14rem 1fr 4rem; gap: 0 1rem; align-items: center; }
.station strong { grid-area: score; text-align: right; }

/* Pebbles can be ten points apart, which is a twentieth of the scale, and have a gap between them. */
.scale { grid-area: scale; container-type: inline-size; --pebble-room: calc(5cqw - 2px); }

.lessons { display: grid; grid-template-columns: repeat(auto-fit, minmax(min(13rem, 100%), 1fr)); gap: 0.75rem; margin: 0; padding: 0; }
li { display: flex; flex-direction: column; gap: 0.4rem; margin: 0; padding: 0.9rem; border: 1px solid var(--line); border-radius: 0.5rem; }
li h3 { color: var(--text); font: inherit; }
li p { color: var(--faint); font-size: 0.82rem; }
.testing { display: grid; gap: 0.4rem; margin-top: auto; padding-top: 0.4rem; }
.tested { display: grid; gap: 0.2rem; padding-block: 0.7rem 0.3rem; border-top: 1px solid var(--line); }
.tested .verdict { color: var(--ink); font-size: 1rem; line-height: 1.25; }
.marked { border-color: var(--ink); background: #181818; }

footer { display: flex; flex-wrap: wrap; gap: 1rem 3rem; align-items: center; }
footer p { flex: 1 20rem; }

@media /* narrow */ (max-width: 52rem) {
  .station { grid-template: "name score" "scale scale" / 1fr 4rem; }
}

/* With larger text on a phone, a button's label may take two lines. */
@media /* large-text */ (width < 20rem) {
  .report :global(button) { height: auto; min-height: 2.25rem; padding-block: 0.3rem; white-space: normal; }
}
