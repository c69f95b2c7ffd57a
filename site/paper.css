/* The card beside the window. Both halves of a round lay their parts out on it. */
.paper {
  display: grid;
  grid-template:
    "header header" auto
    "figure notes" 1fr
    "footer footer" auto / minmax(0, 1.6fr) minmax(0, 1fr);
  gap: 0.6rem 1.1rem;
  padding: clamp(0.8rem, 1.8vw, 1.5rem);
  border-radius: 10px;
  background: var(--paper);
  color: var(--soot);
  box-shadow: 0 18px 40px #0007;
}

.paper :is(h2, h3, p, figure) { margin: 0 }
.paper :is(h2, h3) { font-family: var(--font-heading); font-weight: 700; letter-spacing: 0 }
.paper > header { grid-area: header }
.paper > figure { grid-area: figure; align-self: center; container-type: inline-size }
.paper > .notes { grid-area: notes; align-self: center; display: grid; gap: 0.7rem }
.paper h2 { font-size: clamp(1.25rem, 2.3vw, 1.85rem); line-height: 1.2 }
.paper h3 { font-size: 1.2rem; line-height: 1.2 }
.paper figcaption { font-variant-numeric: tabular-nums; text-align: center }

.paper > footer {
  grid-area: footer;
  display: flex;
  align-items: center;
  justify-content: space-between;
  gap: 0.6rem;
  padding-top: 0.8rem;
  border-top: 1px solid var(--rule);
}

.paper > footer .primary { min-height: 2.75rem; padding-inline: 1.1rem; font-size: 1rem }
.paper h2:focus { outline: none }

.paper.aiming {
  grid-template:
    "header header" auto
    "figure notes" 1fr
    "studying notes" auto
    "tools notes" auto
    "footer footer" auto / minmax(16rem, 1.6fr) minmax(0, 1fr);
}

/* The dial gives way, on a screen that's too short for all that's under it. */
.paper.aiming > figure { justify-self: center; width: min(100%, 100svh - var(--rest, 26.5rem)) }

.reading { color: var(--soot); font-size: 0.95rem }

.paper > .studying {
  grid-area: studying;
  margin-top: -0.6rem;
  color: var(--pencil);
  font-size: 0.95rem;
  font-variant-numeric: tabular-nums;
  text-align: center;
}

.paper > .studying.active { color: var(--soot); font-weight: 700 }
.paper > .tools { grid-area: tools; display: flex; justify-content: center; gap: 0.4rem }

.paper > .tools button {
  flex-shrink: 1;
  min-height: 2.25rem;
  padding: 0 0.5rem;
  border: 1px solid #b9a887;
  background: white;
  font-size: 0.85rem;
  line-height: 1.1;
  white-space: normal;
}

.paper > .tools button:enabled:hover { background: #f3ead5 }
.stake { font-size: 1rem }
.stake strong { font: 700 1.3rem var(--font-heading); font-variant-numeric: lining-nums; white-space: nowrap }

.eyebrow { color: var(--red); font-size: 0.75rem; font-weight: 700; letter-spacing: 0.12em; text-transform: uppercase }
.hint { color: var(--pencil); font-size: 0.95rem }

.steps { display: grid; gap: 0.7rem; margin: 0; padding-left: 1.2rem; font-size: 0.92rem; line-height: 1.4 }
.steps li { margin: 0 }
.steps li::marker { color: var(--red); font-weight: 700 }

@media (height < 44rem) {
  .paper.aiming { --rest: 23.5rem }
  .steps { gap: 0.4rem; font-size: 0.87rem }
}

/* The steps' column is narrow, and mustn't push the footer out of sight. */
@media (width >= 62rem) and (height >= 40rem) {
  .paper.aiming h3 { font-size: min(1.2rem, 1.65vw, 2.6svh) }
  .steps { gap: 0.4rem; font-size: min(0.92rem, 1.3vw, 2.1svh) }
}

@media (width < 62rem) {
  .paper { grid-template: "header" "figure" "notes" 1fr "footer" / minmax(0, 1fr) }
  .paper > figure { justify-self: center; width: min(100%, 24rem, max(250px, 90svh)) }
  .paper.aiming { grid-template: "header" "figure" "studying" "tools" "footer" "notes" 1fr / minmax(0, 1fr) }
  .paper.aiming > figure { width: min(100%, 24rem, 100svh - 29.5rem) }
  .paper.aiming > footer { padding-top: 0; border: 0 }
}

/* On a small screen, the dial and its button come first, so that they're in sight with the window. */
@media (width < 44rem), (width < 62rem) and (height < 44rem), (height < 40rem) {
  .paper.aiming {
    grid-template:
      "figure eyebrow"
      "figure title" minmax(min-content, 1fr)
      "figure studying"
      "figure footer"
      "tools tools"
      "hint hint"
      "notes notes" / minmax(0, min(var(--dial), max(170px, 64%))) minmax(0, 1fr);
    align-content: start;
    align-self: start;
    gap: 0.2rem 0.5rem;
    padding: 0.3rem 0.6rem 0.6rem;
  }

  .paper.aiming > header { display: contents }
  .paper.aiming > figure { width: 100% }
  .paper.aiming .eyebrow { grid-area: eyebrow; font-size: 0.68rem; letter-spacing: 0.04em }
  .paper.aiming h2 { grid-area: title; font-size: clamp(1rem, 3.5vmin, 1.5rem); line-height: 1.1 }
  .paper.aiming .hint { grid-area: hint; margin-block: 0.5rem }
  .paper.aiming > footer { flex-direction: column; align-items: stretch; gap: 0.2rem; padding: 0 0 0.4rem; border: 0 }
  .paper.aiming > footer .primary { min-height: 2.5rem; padding: 0 0.2rem; font-size: 0.95rem; line-height: 1.1; white-space: normal }
  .paper.aiming > footer svg { display: none }
  .paper.aiming .stake { font-size: 0.78rem; line-height: 1.15 }
  .paper.aiming .stake strong { display: block; font-size: 1.1rem }
  .paper.aiming > .tools button { flex: auto; min-height: 2rem; padding: 0 0.2rem }

  /* These keep to their lines, so that nothing moves as the arrow is dragged. */
  .paper.aiming > .studying { min-height: 2.3em; margin: 0; font-size: 0.78rem; font-weight: 400; line-height: 1.15; text-align: left }
  .paper.aiming .reading { font-size: min(0.85rem, 7cqw); line-height: 1.2; white-space: nowrap }
}
