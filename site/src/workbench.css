.workbench { display: grid; grid-template: auto 1fr / minmax(0, 1fr); gap: 4px; }

/* The strip lies below the board and never over it. So that any card or number can be seen with its
   controls, a board that's too tall to share the window with the strip scrolls inside itself. */
.bench { display: grid; grid-template: minmax(0, 1fr) auto / minmax(0, 1fr); gap: 4px; }

@media (width >= 760px) {
  .bench { max-height: calc(100dvh - 16px); }
}

.toolbar { display: flex; flex-wrap: wrap; align-items: center; gap: 6px; }
.toolbar .muted { margin-right: 4px; }
.add :global(svg) { color: var(--kind); }

.bare { place-self: center; padding: 56px 0; color: var(--faint); text-align: center; }
