svg { display: block; width: 100% }

.ruled-out { fill: #e9dfc9 }
.possible { fill: white }
.band { fill: var(--ink); fill-opacity: 0.17 }
.edges { stroke: var(--ink); stroke-width: 0.55 }
.blackout, .band, .edges, .suggestion, .lure { animation: appear 0.5s ease-out }

.suggestion { stroke: var(--ink); stroke-width: 1.1 }

.lure { fill: none; stroke: var(--ink); stroke-width: 1.6 }
.lure path { stroke-dasharray: 0 3.2; stroke-linecap: round }

.hub { fill: var(--soot) }

@keyframes appear { from { opacity: 0 } }
