.pinstripe { fill: none; stroke: var(--brass); stroke-width: 1.5; opacity: 0.55 }

.glint { fill: var(--lamp); opacity: 0.8 }
.bar { fill: var(--lamp); opacity: 0.55 }

.rim { fill: none; stroke: #56684d; stroke-width: 3; transition: stroke 0.4s }
.open .rim { stroke: var(--brass); stroke-width: 5 }
.studied .rim { stroke: white; stroke-width: 7 }

/* A shutter rolls up slowly but snaps shut, so that it has closed before the board moves. */
.shutter { transform-box: fill-box; transform-origin: top }
.shutter.open { transform: scaleY(0); animation: roll-up 0.6s ease-in-out }
@keyframes roll-up { from { transform: scaleY(1) } }
