.wheel { display: grid; align-content: center; justify-items: center; gap: 2px; padding: 10px; }
.wheel > svg { width: 100%; max-width: 320px; }

.track { fill: none; stroke: var(--night); stroke-width: 28; }
.mark { stroke: var(--raised); stroke-width: 1.5; }
.needle { stroke: white; stroke-width: 3.5; stroke-linecap: round; filter: drop-shadow(0 0 2px black); }
.needle.pending { opacity: 0.35; }

.stretch { fill: none; }
.bead .stretch { stroke: var(--kind); stroke-width: 28; }
.bead.call .stretch { stroke-width: 22; }
.badge-icon { color: var(--night); scale: 0.75; }

.chain-step .stretch { stroke: var(--gold); stroke-width: 4; }
.chain-step g circle { fill: var(--gold); stroke: var(--gold); stroke-width: 1.5; }
.chain-step text { fill: var(--night); font-size: 12px; font-weight: 700; }
.chain-step.spacing .stretch { stroke-width: 1.5; }
.chain-step.spacing g circle { fill: var(--panel); stroke-dasharray: 2 2; }
.chain-step.spacing text { fill: var(--gold); }

text { text-anchor: middle; }
.period { fill: var(--rice); font: 700 46px var(--font-heading); }
.unit { fill: var(--faint); font-size: 13px; }
.pace { font-weight: 600; text-align: center; }

@media (prefers-reduced-motion: no-preference) {
  .stretch, g { transition: rotate 250ms, translate 250ms; }
}
