.fur { fill: #fffaf0; stroke: #d9cfc4; stroke-width: 1; }
.blush { fill: #f9c4d0; }
.ink { fill: #2a2142; }
.sun { fill: #e2585a; }
.fan { fill: #ffe9a8; }
.coat { fill: var(--kind); }
.wood { fill: #d9a066; stroke: #8a5632; stroke-width: 1.5; }
.handle { fill: #9c6238; }
.shadow { fill: rgb(0 0 0 / 0.25); }

.arm, .sleeve, .trim, .band, .lid, .handle-line { fill: none; stroke-linecap: round; }
.arm { stroke: #fffaf0; stroke-width: 14; }
.sleeve { stroke: color-mix(in srgb, var(--kind) 82%, #2a2142); stroke-width: 22; }
.trim { stroke: #2f3568; stroke-width: 6; stroke-linecap: butt; }
.band { stroke: #e2585a; stroke-width: 5; }
.lid { stroke: #2a2142; stroke-width: 2.2; }
.handle-line { stroke: #9c6238; stroke-width: 5; }
