.disc { fill: #fffdf8; stroke: var(--pencil); stroke-width: 0.8 }
.ring { fill: none; stroke: var(--pencil); stroke-opacity: 0.22; stroke-width: 0.5 }
.tick { stroke: var(--pencil); stroke-width: 0.5 }

text { fill: var(--pencil); font-size: 7px; text-anchor: middle; dominant-baseline: central }
text.speed { font-size: 5.5px }

.arrow { stroke: var(--soot); stroke-width: 0.8; stroke-linejoin: round }
.arrow.player { fill: var(--lamp) }
.arrow.truth { fill: var(--soot) }
