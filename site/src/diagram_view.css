/* A gap's line can end a little outside the drawing's box. */
svg { display: block; width: 100%; overflow: visible }

.ruled-out { fill: #e9dfc9 }
.possible, .clearing { fill: white }
.clearing { transition: opacity 0.5s ease-out }
.clearing.wash { opacity: 0.55 }
.band { fill: var(--ink); fill-opacity: 0.17 }
.edges { stroke: var(--ink); stroke-width: 0.55 }
.blackout, .band, .edges, .suggestion, .leader, .lure, .gap { animation: appear 0.5s ease-out }

.suggestion { stroke: var(--ink); stroke-width: 1.1 }
.leader { stroke: var(--ink); stroke-width: 0.6; stroke-dasharray: 1 1 }

.lure { fill: none; stroke: var(--ink); stroke-width: 1.6 }
.lure path { stroke-dasharray: 0 3.2; stroke-linecap: round }

/* A gap often runs under the player's arrow, so it's drawn wider than that. */
.gap { stroke: var(--ink); stroke-width: 1.1 }
.gap .span { stroke-width: 7; stroke-dasharray: 2 1; stroke-opacity: 0.6 }

.hub { fill: var(--soot) }

@keyframes appear { from { opacity: 0 } }
