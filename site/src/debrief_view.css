.legend { display: flex; flex-wrap: wrap; gap: 0 1.2rem; font-size: 0.95rem }

.legend span::before {
  content: "";
  display: inline-block;
  width: 1.1em;
  height: 0.4em;
  margin: 0 0.4em 0.15em 0;
  border: 1px solid var(--soot);
  background: var(--soot);
}

.legend .player::before { background: var(--lamp) }
