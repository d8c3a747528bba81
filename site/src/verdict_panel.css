.verdict { display: flex; flex-direction: column; gap: 10px; overflow-y: auto; }

/* A long chain mustn't fill a narrow window, or the notice of overruns would have to cover it. */
@media (width < 1100px) {
  .verdict { max-height: calc(100dvh - 160px); }
}

h2 { margin-bottom: 4px; color: var(--chain); font-size: 1.3rem; }

.steps { margin: 0; padding: 0; list-style: none; }
.steps li { position: relative; display: flex; align-items: center; gap: 10px; margin: 0; padding: 5px 0; }
.steps li > div { display: grid; flex: 1; min-width: 0; line-height: 1.3; }
.route { font-weight: 600; }
small { color: var(--faint); }

/* A thread runs from each step's number to the next one's. */
.steps li + li::before {
  content: "";
  position: absolute;
  top: -50%;
  left: 22px;
  height: 100%;
  border-left: 3px solid var(--chain);
}

.amount {
  z-index: 1;
  flex: none;
  width: 47px;
  border: 2px solid var(--chain);
  border-radius: 14px;
  background: var(--chain);
  color: var(--night);
  font-weight: 700;
  text-align: center;
}

.spacing .amount { border-style: dotted; background: var(--panel); color: var(--chain); }

.conclusion { padding: 9px 12px; border-radius: 10px; background: var(--night); font-weight: 600; }
