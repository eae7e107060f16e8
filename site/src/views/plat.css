.plat {
  position: relative;
  flex: 1;
  min-height: 0;
  background:
    linear-gradient(var(--grid) 1px, transparent 0) center / 32px 32px,
    linear-gradient(90deg, var(--grid) 1px, transparent 0) center / 32px 32px,
    var(--chart);
}

svg[role="img"] { width: 100%; height: 100%; overflow: visible; }

polyline { fill: none; stroke-linecap: round; stroke-linejoin: round; }

text {
  fill: var(--ink);
  font: 13px var(--font-sans);
  text-anchor: middle;
  dominant-baseline: central;
  user-select: none;
}

.land { fill: var(--land); }
.corner { fill: var(--chart); stroke: var(--ink); stroke-width: 1.5; }

.side { --color: var(--ink); }
.side .ink { stroke: var(--color); stroke-width: calc(2.25px * var(--pen)); }
.side text { fill: var(--color); }
.number-tag circle { fill: var(--color); }
.side .number-tag text { fill: var(--chart); font-size: 11px; font-weight: 700; }

.gap { stroke: var(--muted-foreground); fill: none; }
.gap.misses { stroke: var(--fault); }
.gap circle { stroke-width: 1.5; }
.gap polyline {
  stroke-width: calc(2px * var(--pen));
  stroke-dasharray: calc(1px * var(--pen)) calc(5px * var(--pen));
}

.beginning path { fill: var(--ink); stroke: var(--chart); stroke-width: 1.5; }
.beginning text { font-size: 11px; font-weight: 700; letter-spacing: 0.04em; }

.scale-bar rect, .north-arrow path { fill: var(--chart); stroke: var(--ink); }
.scale-bar .filled, .north-arrow .filled { fill: var(--ink); }
.scale-bar text { font-size: 11px; text-anchor: start; }

.north-arrow { position: absolute; top: 14px; right: 16px; width: 28px; pointer-events: none; }
.north-arrow text { font: 700 15px var(--font-heading); }
