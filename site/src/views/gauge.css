.gauge {
  position: relative;
  height: 1.75rem;
  background: linear-gradient(var(--line) 0 0) center / 100% 2px no-repeat;
  --swatch-size: min(1.15rem, var(--pebble-room, 1.15rem));
  --tier-height: 0.9rem;

  /* The room below keeps a gauge with one tier of counts level with its row's title. */
  margin-block: calc(var(--tiers) * var(--tier-height)) calc(min(var(--tiers), 1) * var(--tier-height));
}

span { position: absolute; }
.bar { top: calc(50% - 3px); height: 6px; background: var(--ink); }
.mark { height: 100%; border-left: 1px solid var(--faint); }
.guess { border-left-style: dotted; }
.pick { top: 50%; display: flex; outline: 2px solid var(--night); border-radius: var(--pebble); translate: -50% -50%; }

/* A count stands on a stem, which passes behind any counts below it. */
.count { bottom: 50%; width: 1px; height: calc(50% + var(--tier) * var(--tier-height)); margin-left: -0.5px; background: var(--faint); }

b {
  position: absolute;
  bottom: 100%;
  left: 50%;
  z-index: 1;
  translate: -50%;
  background: var(--night);
  color: var(--ink);
  font-size: 0.75rem;
  font-weight: 500;
  line-height: var(--tier-height);
}

.legend { position: relative; height: 2.4em; color: var(--faint); font-size: 0.72rem; line-height: 1.2; }
.legend span { text-align: center; white-space: nowrap; translate: -50%; }

/* With larger text on a phone, its words would run into each other. */
@media /* large-text */ (width < 20rem) {
  .legend { font-size: min(0.72rem, 4.4vw); }
}
