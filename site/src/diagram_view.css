svg { display: block; width: 100% }

.ruled-out { fill: #8a7550; opacity: 0.24 }
.ruled-out g, .band, .suggestion, .lure { animation: appear 0.5s ease-out }

.band rect { fill: var(--ink); fill-opacity: 0.16; transition: fill-opacity 0.3s }
.band path { stroke: var(--ink); stroke-width: 0.6 }
.band.latest rect { fill-opacity: 0.3 }

.suggestion { stroke: var(--ink); stroke-width: 1.1 }

.lure { fill: none; stroke: var(--ink); stroke-width: 1.6 }
.lure path { stroke-dasharray: 0 3.2; stroke-linecap: round }

.hub { fill: var(--soot) }

@keyframes appear { from { opacity: 0 } }
