circle { fill: var(--ink); stroke: var(--cloth); stroke-width: 2 }
text { fill: white; font: 700 18px var(--font-heading); text-anchor: middle; dominant-baseline: central }

.dim circle { fill: none; stroke: none }
.dim text { fill: #8fa893 }
