.targets, .tags, svg { position: absolute; inset: 0; width: 100%; height: 100%; outline: none; }
polygon { fill: transparent; stroke-width: 4; stroke-linejoin: round; outline: none; }
.targets { -webkit-tap-highlight-color: transparent; }
.over-stone { cursor: pointer; }
.target { cursor: inherit; }
.answer { stroke: white; }

/* A black line goes inside its stone, since one along the edge would vanish on the black cloth. */
.ring { scale: 0.84; transform-box: fill-box; transform-origin: center; pointer-events: none; }
.picked { stroke: black; }
.target:focus-visible + .ring { stroke: black; stroke-width: 7; }

@media (hover: hover) {
  .hovered { stroke: black; }
}

/* A white line with black edges shows on any ground. */
.casing, .leader, .pin { vector-effect: non-scaling-stroke; }
.casing { stroke: black; stroke-width: 2.5; }
.leader { stroke: white; stroke-width: 1.25; }
.pin { fill: white; stroke: black; stroke-width: 0.75; }
.tags { container-type: inline-size; }

/* However small the picture is, a tag stays within the room that tags.stet gives it. */
.tag {
  position: absolute;
  padding: 0.1em 0.6em;
  translate: -50% -50%;
  border-radius: 1em;
  box-shadow: 0 0 0 1px white;
  background: black;
  color: white;
  font-size: min(clamp(0.6rem, 1vw, 0.9rem), 3cqw);
  line-height: 1.4;
  font-weight: 600;
  white-space: nowrap;
}

.tag.gray { background: white; color: black; box-shadow: 0 0 0 1px black; }
