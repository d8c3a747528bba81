.stage { display: block; width: 100%; }

.star { fill: #fff6d8; opacity: 0.75; }
.halo { fill: #ffe9a8; opacity: 0.08; }
.moon { fill: #f9d97f; }
.crater { fill: #efc868; }
.cloud { stroke: #8a82c4; stroke-width: 12; stroke-linecap: round; opacity: 0.3; }
.hills { fill: #343571; }
.snow { fill: #b9b5e6; }
.ground { fill: #262a58; }

.shade { fill: rgb(0 0 0 / 0.25); }
.trunk { fill: #8a5632; }
.rim { fill: #c98c55; }
.hollow { fill: #55321f; }
.rope { fill: none; stroke: #e8c987; stroke-width: 6; stroke-dasharray: 5 5; stroke-linecap: round; }
.paper, .flour { fill: #fffaf0; }
.dough { fill: #fffdf7; stroke: #d9cfc4; }
.water { fill: #5cb8ea; }

.bubble path { fill: #fffaf0; }
.bubble text { fill: #c23b45; font: 700 20px var(--font-heading); text-anchor: middle; }

.cake { fill: #fffdf7; stroke: #262a58; stroke-width: 0.8; }
.cake.pink { fill: #f9c4dc; }
.cake.green { fill: #b5dd9a; }
.tally { fill: #fffaf0; font-size: 13px; font-weight: 700; text-anchor: middle; }

@media (prefers-reduced-motion: no-preference) {
  .cake { animation: toss 500ms ease-in; }
}

@keyframes toss {
  from { translate: 0 -70px; opacity: 0; }
}
