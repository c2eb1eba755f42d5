.paper {
  overflow: hidden;
  border: 1px solid var(--border);
  border-radius: 12px;
  background: radial-gradient(var(--grid) 1px, transparent 1.4px) 0 0 / calc(100% / 30) calc(100% / 22), var(--paper);
  box-shadow: 0 2px 12px #0000000d;
}

svg { display: block; width: 100%; touch-action: pinch-zoom; user-select: none; outline: none }

polyline {
  fill: none;
  stroke: var(--strand, var(--ink));
  stroke-linecap: round;
  stroke-linejoin: round;
}

/* An outline is within the rope's usual width, so it narrows no gap. */
.outline + polyline { stroke-width: 4.5 }

.arrow, text { fill: var(--ink); stroke: var(--paper); stroke-width: 4; stroke-linejoin: round; paint-order: stroke; pointer-events: none }
text { text-anchor: middle; dominant-baseline: central; font-size: 18px; font-weight: 600 }

.crossing { fill: var(--ink); fill-opacity: 0; cursor: pointer; outline: none; transition: fill-opacity 120ms }
.crossing.lit { fill-opacity: 0.16 }
.crossing:focus-visible { stroke: var(--ink); stroke-width: 2 }

.handle { fill: var(--paper); stroke: var(--ink); stroke-width: 2; outline: none; transition: r 100ms }
.handle.covering { fill-opacity: 0; stroke-opacity: 0.4 }
.handle.start { fill: var(--ink) }
.handle:hover { r: 10px }
.handle.selected, .handle:focus-visible { r: 10px; stroke-width: 4 }

.handle, .rope { cursor: grab }
.dragging, .dragging * { cursor: grabbing }

.drawing, .drawing .rope { cursor: crosshair }

.flaw { fill: var(--flaw); fill-opacity: 0.13; stroke: var(--flaw); stroke-width: 2; stroke-dasharray: 6 5 }

@media (width < 36rem) {
  .handle { r: 12px; stroke-width: 3 }
  .handle:hover, .handle.selected, .handle:focus-visible { r: 16px }
  polyline { stroke-width: 9; stroke-linecap: butt }
  text { font-size: 28px }
}
