.board-scroll { overflow: auto; display: grid; align-content: safe center; }

/* This leaves room for the ring round what's selected. */
.action, .arc-label { scroll-margin: 5px; }

/* Every card has a column of the same width, so an arc's ends follow from the cards' positions.
   Whatever holds text is measured in rems, so that it grows with the browser's font. */
.board {
  --column: calc(100% / var(--count));
  --rise: 1.75rem;
  position: relative;
  width: 100%;
  min-width: calc(var(--count) * 4.125rem);
  max-width: calc(var(--count) * 10rem);
  margin-inline: auto;
}

.board :global(.cards) {
  display: grid;
  grid-template-columns: repeat(var(--count), minmax(0, 1fr));
  gap: 0;
  margin: 0;
  padding: 0;
  list-style: none;
}

.board :global(.sortable-row) {
  position: relative;
  display: block;
  width: min(100% - 5px, 6rem);
  container-type: inline-size;
  margin-inline: auto;
  padding: 0;
  border: 0;
  border-radius: 12px;
  background: none;
}

.board :global(.sortable-handle) {
  position: absolute;
  z-index: 1;
  top: 5px;
  left: 0;
  width: 24px;
  min-width: 0;
  height: 28px;
  min-height: 0;
  margin: 0;
  padding: 5px 6px;
  background: radial-gradient(var(--night) 1.3px, transparent 1.8px) 0 0 / 6px 6px content-box;
  opacity: 0.6;
}

.action {
  display: grid;
  justify-items: center;
  gap: 0;
  width: 100%;
  padding: 6px 0 18px;
  border-radius: 12px;
  background: var(--kind);
  color: var(--night);
  font-size: 0.8rem;
  line-height: 1.3;
  white-space: nowrap;
}

.action[aria-pressed="true"] { box-shadow: 0 0 0 2px var(--panel), 0 0 0 4px var(--rice); }
.action.pinned { background: linear-gradient(transparent 55%, rgb(18 20 43 / 0.3)), var(--kind); }
.action :global(svg) { width: 22px; height: 22px; }

/* A long name or tick, such as "Counter 16" or "was tick 103", shrinks to fit a narrow card. */
.action strong { font-size: min(1em, 175cqi / var(--letters)); line-height: 1lh; }

.action small {
  color: inherit;
  font-size: min(0.75rem, 195cqi / var(--letters));
  font-variant-numeric: tabular-nums;
  line-height: 0.975rem;
}

@media (prefers-reduced-motion: no-preference) {
  .action.sounding { filter: brightness(1.15) drop-shadow(0 0 10px var(--kind)); }
}

.knob, .pin {
  position: absolute;
  display: grid;
  place-items: center;
  width: 24px;
  height: 24px;
  min-height: 0;
  padding: 0;
  border-radius: 50%;
}

.knob {
  top: 6px;
  right: 3px;
  background: var(--night);
  color: var(--rice);
  cursor: crosshair;
  touch-action: none;
}

.knob:hover { background: var(--rice); color: var(--night); }
.knob :global(svg), .pin :global(svg) { width: 14px; height: 14px; }

/* A loose pin lies tilted and faint. One that's pushed in stands upright and solid. */
.pin { right: calc(50% - 12px); bottom: -4px; background: none; color: var(--night); opacity: 0.6; rotate: 45deg; }
.pin:hover, .pin:focus-visible { opacity: 1; }
.pin[aria-pressed="true"] { background: var(--rice); box-shadow: inset 0 0 0 2px var(--night); opacity: 1; rotate: none; }
.pin[aria-pressed="true"] :global(svg) { fill: currentColor; }

/* A narrow card has its handle and its knob along the bottom, and its pin at the top. */
@container (width < 5.25rem) {
  .action { padding-block: 8px 30px; font-size: 0.72rem; }
  .action :global(svg) { margin: 0 22px 2px 0; }
  .knob { top: auto; bottom: 4px; }
  .pin { top: 5px; right: 3px; bottom: auto; }
  .board :global(.sortable-handle) { top: auto; bottom: 2px; }
}

/* While a wait is being drawn, the whole of each card is its target. */
.has-new-wait .action { cursor: crosshair; }
.has-new-wait .knob, .has-new-wait .pin, .has-new-wait :global(.sortable-handle) { opacity: 0.2; pointer-events: none; }

.arcs { position: relative; height: calc(var(--levels) * var(--rise) + 1.375rem); }

/* A higher arc stands nearer the middle of its cards, so that the arcs nest without crossing. */
.arc {
  --inset: max(3px, min(24px, var(--column) * 0.2) - var(--level) * 7px);
  --line: var(--thread);
  position: absolute;
  left: calc((var(--left) + 0.5) * var(--column) + var(--inset));
  width: calc((var(--right) - var(--left)) * var(--column) - 2 * var(--inset));
  height: calc((var(--level) + 1) * var(--rise));
  border: 2px solid var(--line);
  pointer-events: none;
}

.arc.loop { left: calc((var(--left) + 0.5) * var(--column) - 1.75rem); width: 3.5rem; }
.arc.in-chain { --line: var(--chain); border-width: 3px; }
.arc.spacing { border-style: dotted; }
.arc.new-wait { --line: var(--rice); height: calc(var(--level) * var(--rise) + 17px); border-style: dashed; }
.above .arc { bottom: 4px; border-bottom: 0; border-radius: 14px 14px 0 0; }
.below .arc { top: 4px; border-top: 0; border-radius: 0 0 14px 14px; }

/* This is the arrowhead. */
.arc::after {
  content: "";
  position: absolute;
  right: -7.5px;
  width: 12px;
  height: 9px;
  background: var(--line);
}

.arc.leftward::after { right: auto; left: -7.5px; }
.above .arc::after { bottom: -4px; clip-path: polygon(0 0, 100% 0, 50% 100%); }
.below .arc::after { top: -4px; clip-path: polygon(0 100%, 100% 100%, 50% 0); }

.arc-label {
  position: absolute;
  z-index: 1;
  left: 50%;
  translate: -50%;
  height: 1.4375rem;
  min-height: 0;
  width: auto;
  min-width: 2rem;
  padding: 0 7px;
  border: 2px solid var(--line);
  border-radius: 0.75rem;
  background: var(--panel);
  font-size: 0.8rem;
  font-weight: 700;
  line-height: calc(1.4375rem - 4px);
  text-align: center;
  white-space: nowrap;
  pointer-events: auto;
}

.selected .arc-label { z-index: 2; box-shadow: 0 0 0 2px var(--panel), 0 0 0 4px var(--rice); }
.above .arc-label { top: -0.8125rem; }
.below .arc-label { bottom: -0.8125rem; }
.in-chain .arc-label { background: var(--chain); color: var(--night); }
.spacing .arc-label { border-style: dotted; background: var(--panel); color: var(--chain); }
