.targets, svg { position: absolute; inset: 0; width: 100%; height: 100%; outline: none; }
polygon { fill: transparent; stroke-width: 4; stroke-linejoin: round; outline: none; }
.targets { -webkit-tap-highlight-color: transparent; }
.over-stone { cursor: pointer; }
.target { cursor: inherit; }
.answer { stroke: white; }

/* A black line goes inside its stone, since one along the edge would vanish on the black cloth. */
.ring { scale: 0.84; transform-box: fill-box; transform-origin: center; pointer-events: none; }
.picked { stroke: black; }
.target:focus-visible + .ring { stroke: black; stroke-width: 7; }

@media (hover: hover) {
  .hovered { stroke: black; }
}

.tag {
  position: absolute;
  padding: 0.1em 0.6em;
  translate: -50% -50%;
  border-radius: 1em;
  background: black;
  color: white;
  font-size: clamp(0.6rem, 1vw, 0.9rem);
  font-weight: 600;
  white-space: nowrap;
}

.tag.gray { background: white; color: black; }
