.announcer { position: fixed; z-index: 5; }

/* It's in the middle of the window, since the toasts would cover it in their corner. */
.notice {
  position: fixed;
  inset: 8px;
  display: grid;
  grid-template: auto minmax(0, auto) / minmax(0, 1fr) auto;
  gap: 8px;
  width: min(30rem, 100% - 16px);
  height: fit-content;
  max-height: calc(100% - 16px);
  margin: auto;
  padding: 12px;
  border: 1px solid var(--thread);
  border-radius: var(--radius);
  background: var(--raised);
  box-shadow: 0 8px 32px rgb(0 0 0 / 0.5);
}

.notice button { font-size: 1.1rem; }

.address {
  grid-column: 1 / -1;
  max-height: 40dvh;
  padding: 8px;
  overflow-y: auto;
  border-radius: var(--radius);
  background: var(--night);
  word-break: break-all;
  user-select: all;
}
