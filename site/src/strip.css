.strip {
  display: flex;
  flex-wrap: wrap;
  align-items: center;
  gap: 8px 14px;
  min-height: 52px;
  padding: 8px 8px 8px 14px;
  border-radius: 12px;
  outline: none;
  background: var(--night);
  scroll-margin: 8px;
}

h3 { font-size: 1.05rem; }
.hint { flex: 1 1 14rem; color: var(--faint); }
.remove { margin-left: auto; }

.setting, label { display: flex; align-items: center; gap: 7px; white-space: nowrap; }
label { font-weight: inherit; }
.setting { flex-wrap: wrap; }

.stepper { display: flex; gap: 2px; }
.stepper input { width: 2.6rem; padding-inline: 0; font-weight: 700; text-align: center; }

.kinds :global(svg) { color: var(--kind); }
.kinds [aria-pressed="true"] { background: var(--kind); color: var(--night); }
.kinds [aria-pressed="true"] :global(svg) { color: inherit; }

/* The description's length depends on the kind, so it comes last, where it can't move the kinds. */
@media (width < 1400px) {
  .description { order: 1; flex-basis: 100%; }
  .kinds { margin-left: auto; }
  .kinds + .remove { margin-left: 0; }
}

/* style.css rearranges these for a narrow window. */
