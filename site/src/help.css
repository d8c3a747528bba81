.help { --gap: 10px; width: min(44rem, 100% - 24px); max-width: none; }
h2 { outline: none; }
h3 { color: var(--gold); }

.kinds { display: grid; gap: 4px; margin: 0; padding: 0; list-style: none; }
.kinds li { display: flex; align-items: center; gap: 10px; margin: 0; }
.kinds :global(svg) { flex: none; color: var(--kind); }

@media (width >= 560px) {
  .help :global(.shortcuts) { display: grid; grid-template-columns: 1fr 1fr; column-gap: 28px; }
}
