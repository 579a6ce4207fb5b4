input {
  width: 5.25rem;
  height: 1.625rem;
  min-height: 0;
  padding: 0 0.3rem;
  font-size: inherit;
  text-align: right;
}

@media (pointer: coarse) {
  input { height: 2.25rem; font-size: 1rem }
}
