/* The tools stand above it, so it has a little less room than the map in play. */
.plot { width: min(100%, (var(--map-height) - 1.5rem) * var(--shape)); touch-action: manipulation }
.with-street { touch-action: none }

svg { display: block; width: 100% }
.faint { opacity: 0.5 }
.closed { fill: none; stroke: light-dark(#2b4a2f88, #fff8); stroke-width: 3.5; stroke-linecap: round; stroke-dasharray: 0 11 }
.peg { fill: #fff; stroke: #2b4a2f88; stroke-width: 1.5 }
text {
  font-size: 22px;
  font-weight: 700;
  text-anchor: middle;
  dominant-baseline: central;
  fill: #1d2129;
  stroke: #fff;
  stroke-width: 4;
  stroke-linejoin: round;
  paint-order: stroke;
}

/* Each button is a block across. The streets' are diamonds, which cover the map between them, and
   the spots' are small circles on top. For a tool that works on spots, theirs cover it instead. */
button {
  position: absolute;
  height: auto;
  min-height: 0;
  padding: 0;
  aspect-ratio: 1;
  translate: -50% -50%;
  border-radius: 0;
  background: none;
  outline: 0;
  clip-path: polygon(50% 0, 100% 50%, 50% 100%, 0 50%);
  cursor: pointer;
}
.spot { z-index: 1; clip-path: circle(17%) }
.with-lake .spot, .with-picnic .spot { clip-path: none }

button::after { content: ""; position: absolute; inset: 34%; border-radius: 50% }
button:focus-visible::after { border: 2px solid #1d2129; box-shadow: inset 0 0 0 3px var(--gold) }

@media (hover: hover) {
  :is(.with-street, .with-car) button:not(.spot):hover::after,
  :is(.with-lake, .with-picnic) .spot:hover::after { background: #fff7 }
}
