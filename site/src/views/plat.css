/* The legend has a strip of its own above the drawing, so that it never covers a number. */
.plat {
  position: relative;
  flex: 1;
  box-sizing: content-box;
  min-height: 0;
  padding-top: 1.75rem;
  background:
    linear-gradient(var(--grid) 1px, transparent 0) center / 32px 32px,
    linear-gradient(90deg, var(--grid) 1px, transparent 0) center / 32px 32px,
    var(--chart);
}

svg[role="img"] { width: 100%; height: 100%; overflow: visible; }

polyline { fill: none; stroke-linecap: round; stroke-linejoin: round; }

text {
  fill: var(--ink);
  font: 13px var(--font-sans);
  text-anchor: middle;
  dominant-baseline: central;
  user-select: none;
}

/* A rim of the ground's color keeps lettering clear of any line that runs behind it. */
.side > g > text, .preview-label text, .beginning text {
  stroke: var(--chart);
  stroke-width: 4px;
  stroke-linejoin: round;
  paint-order: stroke;
}

.land ~ .side text.inner { stroke: var(--land); }

.land { fill: var(--land); }
.corner { fill: var(--chart); stroke: var(--ink); stroke-width: 1.5; }

.side { --color: var(--ink); cursor: pointer; }
.side:is([data-tone="likeliest"], [data-tone="suspect"]) { --color: var(--doubt); }
.side[data-tone="crossing"] { --color: var(--fault); }

.side .halo {
  stroke: var(--color);
  stroke-width: calc(12px * var(--pen));
  opacity: 0;
  transition: opacity 120ms;
}

.side.current .halo { opacity: 0.2; }
.side .ink { stroke: var(--color); stroke-width: calc(2.25px * var(--pen)); }
.side text { fill: var(--color); }
.number-tag circle { fill: var(--color); }
.side .number-tag text { fill: var(--chart); font-size: 11px; font-weight: 700; }

.gap { stroke: var(--muted-foreground); fill: none; }
.gap.misses { stroke: var(--fault); }
.gap circle { stroke-width: 1.5; }
.gap polyline {
  stroke-width: calc(2px * var(--pen));
  stroke-dasharray: calc(1px * var(--pen)) calc(5px * var(--pen));
}

.ties, .preview {
  stroke-width: calc(1.75px * var(--pen));
  stroke-dasharray: calc(7px * var(--pen)) calc(6px * var(--pen));
}

.ties { stroke: var(--muted-foreground); }
.preview { stroke: var(--mended); opacity: 0.8; }
.preview-label text { fill: var(--mended); }
.crossing { fill: none; stroke: var(--fault); stroke-width: 2; }

.legend, .invitation { position: absolute; margin: 0; pointer-events: none; }

.legend {
  top: 0.5rem;
  left: 16px;
  color: var(--mended);
  font-size: 0.8125rem;
  font-weight: 600;
  line-height: 1.25rem;
}

.legend::before {
  content: "";
  display: inline-block;
  width: 1.6rem;
  margin-right: 0.5rem;
  border-top: 2px dashed;
  vertical-align: middle;
}

.invitation {
  inset: 45% 1rem auto;
  color: var(--muted-foreground);
  font: italic 1.15rem var(--font-heading);
  text-align: center;
}

.beginning path { fill: var(--ink); stroke: var(--chart); stroke-width: 1.5; }
.beginning text { font-size: 11px; font-weight: 700; letter-spacing: 0.04em; }

.scale-bar rect, .north-arrow path { fill: var(--chart); stroke: var(--ink); }
.scale-bar .filled, .north-arrow .filled { fill: var(--ink); }
.scale-bar text { font-size: 11px; text-anchor: start; }

.north-arrow { position: absolute; top: 14px; right: 16px; width: 28px; pointer-events: none; }
.north-arrow text { font: 700 15px var(--font-heading); }

@media (max-width: 760px) {
  .plat { flex: none; aspect-ratio: 420 / 340; max-height: 24rem; width: 100%; }
  .north-arrow { top: 8px; right: 10px; width: 20px; }
  .legend { left: 12px; }
}

@media print {
  .plat { flex: none; height: 11cm; max-height: none; aspect-ratio: auto; }
}
