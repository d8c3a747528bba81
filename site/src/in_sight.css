/* The strip lies below the board and never over it. So that any card or number can be seen with its
   controls, a board that's too tall to share a wide window with the strip scrolls inside itself. */
.bench {
  display: grid;
  grid-template: minmax(0, 1fr) auto / minmax(0, 1fr);
  gap: 4px;
  max-height: var(--bench-height);
}
