.round {
  display: grid;
  grid-template-columns: minmax(0, 1fr) minmax(0, 1.08fr);
  gap: clamp(10px, 2vw, 28px);
}

@media (width < 44rem) {
  .round { grid-template-columns: minmax(0, 26rem); justify-content: center }
}
