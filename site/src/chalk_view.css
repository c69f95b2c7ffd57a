.study-line { stroke: var(--ink); stroke-width: 1.4; stroke-dasharray: 5 3.5 }
