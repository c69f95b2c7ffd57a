.round {
  display: grid;
  grid-template-columns: minmax(0, 1fr) minmax(0, 1.08fr);
  gap: clamp(10px, 2vw, 28px);
}

/* On a small screen, the window and the dial take what height is left by the sign, the sill, the
   dial's caption and the buttons under it. They stop shrinking where the board is 200 pixels wide,
   and the dial's disc 140. */
@media (height < 44rem) {
  .round {
    --dial: max(170px, 100svh - 185px);
    grid-template-columns: min(47%, max(214px, 100svh - 112px)) minmax(0, 1fr);
  }
}

/* Upright, they share it. */
@media (width < 34rem), (width < 44rem) and (height >= 34rem) {
  .round {
    --room: calc(100svh - 186px);
    --dial: max(170px, 0.41 * var(--room));
    --window: max(213px, var(--room) - var(--dial));
    grid-template-columns: minmax(0, 26rem);
    justify-content: center;
    gap: 4px;
  }
}
