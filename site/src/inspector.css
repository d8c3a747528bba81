.inspector {
  display: flex;
  flex-wrap: wrap;
  align-items: center;
  gap: 8px 14px;
  min-height: 52px;
  padding: 8px 8px 8px 14px;
  border-radius: 12px;
  outline: none;
  background: var(--night);
}

h3 { font-size: 1.05rem; }
.hint { flex: 1 1 14rem; color: var(--faint); }
.remove { margin-left: auto; }

.setting, label { display: flex; align-items: center; gap: 7px; white-space: nowrap; }
label { font-weight: inherit; }

.stepper { display: flex; gap: 2px; }
.stepper input { width: 2.6rem; padding-inline: 0; font-weight: 700; text-align: center; }

@media (width >= 760px) {
  .inspector { position: sticky; z-index: 3; bottom: 8px; }
}
