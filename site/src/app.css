/* The width follows the height, so that a whole round fits on a laptop's screen. */
.sign, main { max-width: clamp(62rem, (100dvh - 160px) * 2.2, 100rem); margin-inline: auto; padding-inline: clamp(10px, 2.5vw, 32px) }
main { padding-bottom: 1.5rem }

.sign { display: flex; align-items: center; gap: clamp(0.6rem, 1.5vw, 1.1rem); padding-block: 0.9rem 1.1rem }

h1 {
  flex: 1;
  margin: 0;
  color: var(--brass);
  font-size: clamp(1.05rem, min(3.2vw, 5svh), 2.2rem);
  font-weight: 700;
  line-height: 1.1;
  letter-spacing: 0.01em;
  text-shadow: 0 2px 0 #0008;
}

.game-name, .score { margin: 0; color: #c5cbd8; white-space: nowrap }
.score strong { color: var(--cloth); font: 700 1.5em var(--font-heading); font-variant-numeric: lining-nums }

.today { color: var(--brass); text-decoration: underline; white-space: nowrap }

.how { border: 1px solid #56627a; background: none; color: var(--cloth); box-shadow: none }
.how:hover { background: #ffffff1a }
:is(.how, .today):focus-visible { outline: 2px solid var(--brass) }

@media (width < 44rem) {
  .game-name, .how span { display: none }
}

@media (width < 44rem), (height < 44rem) {
  .sign { min-height: 3.1rem; padding-block: 0.15rem 0.2rem }
  .sign .pole { width: 14px; height: 36px; border-block-width: 4px }
}

/* An upright phone needs a second row, for the link. */
@media (width < 34rem) {
  .sign {
    display: grid;
    grid-template: "pole title title how" "pole today score how" / auto 1fr auto auto;
    row-gap: 0;
  }

  .pole { grid-area: pole }
  h1 { grid-area: title; font-size: min(1.05rem, 4.3vw) }
  .today { grid-area: today; justify-self: start; font-size: 0.87rem }
  .score { grid-area: score; line-height: 1.1 }
  .how { grid-area: how }
}

.pole {
  position: relative;
  flex: none;
  overflow: hidden;
  width: 18px;
  height: 50px;
  border-block: 6px solid var(--brass);
  border-radius: 7px;
}

.pole::before, .pole::after { content: ""; position: absolute; inset: 0 }
.pole::after { background: linear-gradient(90deg, #0005, #fff3 40%, #0006) }

/* The pole's stripes really move sideways. */
.pole::before {
  left: -28px;
  background: repeating-linear-gradient(45deg, var(--red) 0 12.5%, var(--cloth) 0 25%, #2160b8 0 37.5%, var(--cloth) 0 50%);
  background-size: 28px 28px;
  animation: spin 2.4s linear infinite;
}

@keyframes spin { to { transform: translateX(28px) } }

@media (prefers-reduced-motion: reduce) {
  .pole::before { animation: none }
}
