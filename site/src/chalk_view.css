.study-line { stroke: var(--ink); stroke-width: 1.4; stroke-dasharray: 5 3.5 }
.chalk-line { stroke: var(--ink); stroke-width: 1.8; stroke-linecap: round }

/* A letter's halo breaks its line. As with the scale, the type is larger on a small dial. */
.chalk-letter {
  fill: var(--ink);
  stroke: #fffdf8;
  stroke-width: 0.35em;
  stroke-linejoin: round;
  paint-order: stroke;
  font: 700 12px var(--font-heading);
  text-anchor: middle;
  dominant-baseline: central;
}

@container (width < 245px) { .chalk-letter { font-size: 15px } }
