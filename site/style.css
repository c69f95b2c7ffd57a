@import "stet/look";
@import "./paper.css";

@palette { color: #b3262d; gray: warm }

:root {
  --font-heading: "Iowan Old Style", "Palatino Linotype", Palatino, Georgia, "Liberation Serif", serif;
  --night: #151d2b;
  --brass: #dcb565;
  --lamp: #ffd452;
  --cloth: #fbf3e0;
  --paper: #fbf6ea;
  --rule: #ddd0b5;
  --pencil: #675c4c;
  --soot: #221d18;
  --red: #b3262d;
}

/* Each patch has an ink, which follows its slot into the diagram. */
.ink-0 { --ink: #c62f35 }
.ink-1 { --ink: #2160b8 }
.ink-2 { --ink: #b96a00 }
.ink-3 { --ink: #0b8083 }
.ink-4 { --ink: #8340b0 }
.ink-5 { --ink: #4c8120 }
.ink-6 { --ink: #c2357f }
.ink-7 { --ink: #7d4f2a }
.ink-8 { --ink: #454f86 }

html, body { background: var(--night) }

/* In a dialog, a double click would otherwise select a word of the button. */
button { user-select: none }

/* A notice may hold a long link, which has no spaces to break at. */
.toast { overflow-wrap: anywhere }

/* A small screen has room for only one such notice, so an older one waits until that's dismissed. */
.toast[data-kind=error] ~ .toast[data-kind=error] { display: none }

@media (height < 34rem) {
  .toasts:has([data-kind=error]) { width: min(32rem, 100vw - 2rem) }
}

.shop {
  min-height: 100dvh;
  background: radial-gradient(ellipse 90% 70% at 50% 10%, #26344b, transparent) var(--night);
}

/* The awning is a band of stripes, with a scallop masked out under each. */
.shop::before {
  --stripe: 44px;
  content: "";
  display: block;
  height: calc(var(--stripe) * 0.8);
  background:
    linear-gradient(#0005, transparent 70%),
    repeating-linear-gradient(90deg, var(--red) 0 var(--stripe), var(--cloth) 0 calc(2 * var(--stripe)));
  mask: radial-gradient(50% 50% at 50% 50%, #000 97%, transparent) 0 0 / var(--stripe) 100%,
    linear-gradient(#000 50%, transparent 0);
}

@media (width < 44rem), (height < 44rem) {
  .shop::before { --stripe: clamp(12px, 100svh - 540px, 22px) }
}
