input {
  width: 5.25rem;
  height: 1.625rem;
  min-height: 0;
  padding: 0 0.3rem;
  font-size: inherit;
  text-align: right;
}

@media (pointer: coarse) {
  input { height: 2.25rem; font-size: 1rem }
}

/* On paper or in a closed week it's a plain figure, or a space to write one in. */
span { min-height: 1.625rem; padding-inline: 0.35rem; line-height: 1.625rem }
