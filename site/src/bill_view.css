.bill {
  display: grid;
  grid-template-columns: minmax(0, 1fr);
  justify-items: center;
  gap: 0.8rem;
  max-width: 44rem;
  margin-inline: auto;
  padding: 1.3rem clamp(0.6rem, 3vw, 2.2rem) 2.2rem;
  border-radius: 10px 10px 0 0;
  background: var(--paper);
  color: var(--soot);

  /* The bottom edge is torn, like a receipt's. */
  mask: conic-gradient(from -45deg at bottom, #000 90deg, transparent 0) 50% / 20px 100%;
}

header { text-align: center }
header p { margin: 0 }
h2 { margin: 0; outline: none; font: 700 clamp(1.8rem, 5vw, 2.5rem)/1.2 var(--font-heading) }
.total { color: var(--pencil); font-size: 1.05rem }
.total strong { color: var(--red); font: 700 1.6em var(--font-heading); font-variant-numeric: lining-nums }

.cameos { display: grid; grid-template-columns: repeat(5, 1fr); gap: 2.5%; width: 100% }
.cameos svg { width: 100%; fill: var(--soot) }
.disc { fill: white; stroke: var(--rule); stroke-width: 3 }

.items { width: 100%; --border: var(--rule) }
.items :global(:is(th, td)) { background: var(--paper) }
.footnote { justify-self: end; margin: 0; color: var(--pencil); font-size: 0.87rem }

/* A phone only has room for the sum. */
@media (width < 34rem) {
  .items :global(:is(th, td):is(:nth-child(2), :nth-child(3))) { display: none }
  .items :global(td:first-child) { white-space: normal }
}

footer { display: flex; flex-wrap: wrap; justify-content: center; gap: 0.7rem; margin-top: 0.3rem }
footer button { min-height: 2.75rem; padding-inline: 1.1rem; font-size: 1rem }
