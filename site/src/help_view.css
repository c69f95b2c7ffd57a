.help { width: min(38rem, 100vw - 1.5rem); max-width: none; background: var(--paper); color: var(--soot) }

h2, h3 { font-family: var(--font-heading); font-weight: 700; letter-spacing: 0 }
h2 { margin: 0; outline: none; font-size: 1.6rem }
h3 { margin: 0.8rem 0 0; font-size: 1.15rem }
p { margin: 0.35rem 0 0; color: var(--soot); font-size: 0.93rem; line-height: 1.45 }

figure { margin: 0.8rem 0 0 }
figcaption { display: flex; align-items: center; justify-content: space-between; gap: 0.6rem; margin-top: 0.5rem; font-size: 0.93rem }
svg { display: block; width: 100%; border-radius: 6px; background: var(--cloth) }

/* The stripes and the studs both repeat every 30 units sideways, so the loop has no join. */
.ribbon { fill: none; animation: slide 0.8s linear infinite }
@keyframes slide { to { translate: 30px 0 } }

.stripes { stroke: var(--red); stroke-width: 800; stroke-dasharray: 10.607 }
.hem { stroke: #33261f; stroke-width: 28 }
.studs { stroke: var(--brass); stroke-width: 7; stroke-linecap: round; stroke-dasharray: 0 30 }

/* Once the board has faded in, the ribbon is drawn only in its slots, so none shows round its edge. */
.behind { clip-path: url(#help-slots); transition: clip-path 0s 0.6s allow-discrete }
.behind.bare { clip-path: none; transition: none }

.cover { transition: opacity 0.6s }
.cover.gone { opacity: 0 }
.wood { fill: #1a3f39 }
.rims { fill: none; stroke: var(--brass); stroke-width: 4 }
text { fill: var(--cloth); font: italic 16px var(--font-heading); text-anchor: middle }
