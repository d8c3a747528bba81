.search { display: flex; flex-direction: column; padding-block: 12px; outline: none; }
.search > button { align-self: start; max-width: 100%; white-space: normal; }
.search .row { --gap: 6px; margin-top: 10px; }

.report > * { margin-top: 8px; }
.gain { font-weight: 600; }
.assurance { color: var(--faint); }
.assurance:only-child { color: inherit; font-weight: 600; }

.offered { display: flex; flex-wrap: wrap; gap: 4px; margin-bottom: 0; padding: 0; list-style: none; }

.offered li {
  margin: 0;
  padding: 2px 8px;
  border-radius: 8px;
  background: var(--kind);
  color: var(--night);
  font-size: 0.8rem;
  font-weight: 700;
  white-space: nowrap;
}
