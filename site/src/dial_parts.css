.disc { fill: #fffdf8; stroke: var(--pencil); stroke-width: 0.8 }
.ring { fill: none; stroke: var(--pencil); stroke-opacity: 0.22; stroke-width: 0.5 }
.tick { stroke: var(--pencil); stroke-width: 0.5 }

text { fill: var(--pencil); font-size: 8px; text-anchor: middle; dominant-baseline: central }

/* The type is in the drawing's units, so it's larger on a small dial, to stay 10 pixels high. */
@container (width < 305px) { text { font-size: 10px } }
@container (width < 245px) { text { font-size: 12px } }
@container (width < 205px) { text { font-size: 14.5px } }

/* These grow inward, since there's no room outside. Their halo clears the rim. */
.bearing-90, text.top-speed { text-anchor: end }
.bearing-270 { text-anchor: start }
.bearing-90, .bearing-270 { stroke: var(--paper); stroke-width: 3; stroke-linejoin: round; paint-order: stroke }

.arrow { stroke: var(--soot); stroke-linejoin: round }
.arrow.player { fill: var(--lamp) }
.arrow.truth { fill: var(--soot) }
.outline { fill: none; stroke: var(--soot); stroke-width: 0.4; stroke-opacity: 0.6; stroke-linejoin: round }
.outline.of-player { stroke: #b98a1b; stroke-opacity: 0.9 }

.legend { margin: 0; display: flex; flex-wrap: wrap; gap: 0 1.2rem; font-size: 0.95rem }

.legend span::before {
  content: "";
  display: inline-block;
  width: 1.1em;
  height: 0.4em;
  margin: 0 0.4em 0.15em 0;
  border: 1px solid var(--soot);
  background: var(--soot);
}

.legend .player::before { background: var(--lamp) }
