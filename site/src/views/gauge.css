.gauge {
  position: relative;
  height: 1.75rem;
  background: linear-gradient(var(--line) 0 0) center / 100% 2px no-repeat;
  --swatch-size: 1.15rem;
}

span { position: absolute; }
.bar { top: calc(50% - 3px); height: 6px; background: var(--ink); }
.mark { height: 100%; border-left: 1px solid var(--faint); }
.guess { border-left-style: dotted; }
.pick { top: 50%; display: flex; border: 2px solid var(--night); border-radius: var(--pebble); translate: -50% -50%; }
.legend { position: relative; height: 2.4em; color: var(--faint); font-size: 0.72rem; line-height: 1.2; }
.legend span { text-align: center; white-space: nowrap; translate: -50%; }
