.cloth { fill: var(--cloth) }
.stripes { stroke: var(--ink) }
.seam { fill: none; stroke: #33261f }
.stitches { fill: none; stroke: var(--cloth); stroke-width: 2; stroke-dasharray: 6 4; stroke-dashoffset: 3 }
