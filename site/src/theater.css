.theater {
  display: grid;
  grid-template-rows: 1fr auto;
  min-width: 0;
  overflow: hidden;
  border-radius: 16px;
  background: var(--panel);
}

.transport { display: flex; flex-wrap: wrap; align-items: center; gap: 6px 12px; padding: 8px 12px; }
.transport .primary { min-width: 9.6rem; }
.transport input { flex: 1 1 4rem; width: 4rem; }
.tempo { min-width: 7.6em; color: var(--faint); font-variant-numeric: tabular-nums; }

@media (width < 560px) {
  .transport { gap: 0 8px; padding: 8px; }
  .transport .primary { min-width: 0; }
  .tempo { min-width: 0; width: 4.6em; font-size: 0.75rem; line-height: 1.2; }
}
