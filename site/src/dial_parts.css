.disc { fill: #fffdf8; stroke: var(--pencil); stroke-width: 0.8 }
.ring { fill: none; stroke: var(--pencil); stroke-opacity: 0.22; stroke-width: 0.5 }
.tick { stroke: var(--pencil); stroke-width: 0.5 }

text { fill: var(--pencil); font-size: 7px; text-anchor: middle; dominant-baseline: central }
text.speed { font-size: 5.5px }

.arrow { stroke: var(--soot); stroke-linejoin: round }
.arrow.player { fill: var(--lamp) }
.arrow.truth { fill: var(--soot) }

.legend { margin: 0; display: flex; flex-wrap: wrap; gap: 0 1.2rem; font-size: 0.95rem }

.legend span::before {
  content: "";
  display: inline-block;
  width: 1.1em;
  height: 0.4em;
  margin: 0 0.4em 0.15em 0;
  border: 1px solid var(--soot);
  background: var(--soot);
}

.legend .player::before { background: var(--lamp) }
