svg { position: absolute; inset: 0; width: 100%; height: 100%; outline: none; }
polygon { fill: transparent; stroke-width: 4; stroke-linejoin: round; outline: none; }
.target { cursor: pointer; -webkit-tap-highlight-color: transparent; }
.target:focus-visible { stroke: black; stroke-width: 7; }
.picked { stroke: black; }
.answer { stroke: white; }

@media (hover: hover) {
  .target:hover { stroke: black; }
}

/* A tag hangs below its stone's middle, to leave the color in view. */
.tag {
  position: absolute;
  margin-top: calc(3% - 1.2em);
  padding: 0.1em 0.6em;
  translate: -50%;
  border-radius: 1em;
  background: black;
  color: white;
  font-size: clamp(0.6rem, 1vw, 0.9rem);
  font-weight: 600;
  white-space: nowrap;
}

.tag.gray { background: white; color: black; }
