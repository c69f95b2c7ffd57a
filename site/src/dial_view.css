svg { display: block; width: 100%; border-radius: 50%; touch-action: none; user-select: none; cursor: grab }
svg.dragging { cursor: grabbing }
svg:focus { outline: none }
svg:focus-visible { outline: 2px solid var(--red) }

.hub { fill: var(--soot) }
.handle { fill: var(--lamp); fill-opacity: 0.3; stroke: #b98a1b; stroke-width: 0.6 }
.handle.waiting { fill-opacity: 0.8; animation: beckon 1s ease-in-out infinite alternate }
.prompt { fill: var(--soot); font: italic 13px var(--font-heading); text-anchor: middle }

@container (width < 205px) { .prompt { font-size: 14.5px } }

@keyframes beckon { to { scale: 1.4; opacity: 0.45 } }

@media (prefers-reduced-motion: reduce) {
  .handle.waiting { animation: none }
}
