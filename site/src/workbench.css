.workbench { display: grid; grid-template: auto 1fr / minmax(0, 1fr); gap: 4px; }

.toolbar { display: flex; flex-wrap: wrap; align-items: center; gap: 6px; }
.toolbar .muted { margin-right: 4px; }
.add :global(svg) { color: var(--kind); }

.bare { place-self: center; padding: 56px 0; color: var(--faint); text-align: center; }
