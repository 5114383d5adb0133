/* A ship's swatch is a little envelope, and a tower's is a little tower. */
.swatch {
  display: inline-block;
  flex: none;
  width: 1.4rem;
  height: 0.7rem;
  border-radius: 60% 45% 45% 60% / 50%;
}

.swatch.tower {
  height: 1.1rem;
  border-radius: 0;
  clip-path: polygon(50% 0, 75% 35%, 62% 35%, 70% 100%, 30% 100%, 38% 35%, 25% 35%);
}
