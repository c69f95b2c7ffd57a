.window {
  --frame: clamp(6px, 1.1vw, 14px);
  align-self: start;
  justify-self: center;
  width: min(100%, var(--window, 100%));
  padding: var(--frame);
  border-radius: 10px;
  background: linear-gradient(160deg, #7a4a2b, #4d2b18 55%, #5d361e);
  box-shadow: inset 0 0 0 1px #a56f43, 0 18px 40px #0007;
}

@media (width < 44rem), (height < 44rem) {
  .window { --frame: 6px }
  .sill button { padding-inline: 0.4rem; line-height: 1.15 }
}

/* The background fills any part of a pixel that's left between the board and the outline. */
.glass { position: relative; outline: 2px solid #24130a; background: #24130a; scroll-margin: var(--frame) }
.glass > svg { display: block; width: 100% }

/* On a layer of its own, the board isn't painted again, a shade differently, as the sheet moves. */
.board { will-change: opacity }

.price, .study { position: absolute; translate: -50% -50%; background: none; cursor: pointer }
.price { display: grid; place-items: center; width: 20%; height: 20%; border-radius: 50% }

/* This takes in the slot's letter, and the ends of a long slot. */
.study { width: 28%; height: 28%; border-radius: 12% }

.price span {
  padding: 0.05em 0.5em;
  border: 1px solid #56684d;
  border-radius: 1em;
  background: #112c29;
  color: #c9d3b8;
  font-size: clamp(0.7rem, 1.2vw, 0.9rem);
  font-weight: 600;
  transition: 0.15s;
}

.price:hover span, .price:focus-visible span { background: var(--brass); color: #1d1608; scale: 1.2 }
:is(.price, .study):focus-visible { outline: 2px solid var(--brass) }

.sill { display: flex; justify-content: space-between; gap: 0.5rem; margin-top: var(--frame) }
.sill button { border: 1px solid #a56f43; background: #3a2011; color: var(--cloth); box-shadow: none }
.sill button + button { flex-shrink: 1; white-space: normal }
.sill button:enabled:hover { background: #24130a }
.sill button:focus-visible { outline: 2px solid var(--brass) }

/* Undo stays put when Pause becomes Play, and two quick taps on it don't zoom the page. */
.pause:has(+ .undo) { min-width: 6.5em }
.undo { margin-right: auto; touch-action: manipulation }
