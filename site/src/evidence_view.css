/* The caption keeps room for two lines, or four, so that the diagram stays still as it changes. */
figcaption { min-height: 2.7em; color: var(--pencil); font-size: 0.87rem; line-height: 1.35 }
figcaption.chalked { min-height: 5.4em }

.chalk-worth { font-size: 0.87rem; line-height: 1.35 }

.blame {
  padding: 0.55rem 0.7rem;
  border-radius: 6px;
  background: color-mix(in srgb, var(--ink, var(--pencil)) 12%, white);
  font-size: 0.87rem;
  line-height: 1.35;
}

.blame strong { display: block; color: color-mix(in srgb, var(--ink, var(--soot)) 85%, black); font-size: 0.95rem }

#narrowing { font-size: 1.05rem }

/* This is the key to the diagram's white patch. */
#narrowing::after {
  content: "";
  display: inline-block;
  width: 0.65em;
  height: 0.65em;
  margin-left: 0.55em;
  border: 1px solid var(--pencil);
  background: white;
  rotate: 45deg;
}

ol { margin: 0.3rem 0 0; padding: 0; list-style: none }
li { margin: 0 }

.step {
  display: flex;
  align-items: center;
  justify-content: space-between;
  width: 100%;
  min-height: 26px;
  padding: 0 0.45rem;
  border-radius: 5px;
  font-size: 0.87rem;
  cursor: pointer;
}

.step:hover { background: #f3ead5 }
.step[aria-pressed="true"] { background: #ebdfc3 }
.step.ahead { opacity: 0.6 }
.count { font-weight: 600; font-variant-numeric: tabular-nums }

.letter {
  display: inline-grid;
  place-items: center;
  width: 1.4em;
  height: 1.4em;
  border-radius: 50%;
  background: var(--ink);
  color: white;
  font: 700 1em/1 var(--font-heading);
}

@media (pointer: coarse) {
  .step { min-height: 36px }
}
