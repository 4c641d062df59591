.section {
  --grid: rgb(255 255 255 / 0.045);
  display: block;
  width: 100%;
  background:
    linear-gradient(var(--grid) 1px, transparent 0) 0 0 / 16px 16px,
    linear-gradient(90deg, var(--grid) 1px, transparent 0) 0 0 / 16px 16px,
    var(--blueprint);
  stroke-linejoin: round;
  print-color-adjust: exact;
}

.chassis { fill: #1d3960; stroke: #5878a8; stroke-width: 1.5 }
.chassis .body { fill: #2b4c7c; stroke: var(--chalk); stroke-width: 2 }
.chassis .strut { stroke: #9db4d6 }
.coil { stroke: #9db4d6; stroke-width: 6; stroke-linecap: round }
.axis { stroke-dasharray: 22 5 3 5 }
.plumb { stroke: var(--chalk); stroke-width: 1.3; stroke-dasharray: 3 5 }

.original.under { fill: var(--ghost); opacity: 0.3 }
.original.over { fill: none; stroke: var(--ghost); stroke-width: 1.8; stroke-dasharray: 7 5 }

.fitted .tire { fill: #070d18; fill-rule: evenodd; stroke: var(--brass); stroke-width: 1.5 }
.fitted .grooves { stroke: var(--brass); stroke-width: 4 }
.fitted .rim, .fitted .spoke { fill: var(--brass) }
.overhang { fill: var(--fails); opacity: 0.35 }

.gap { color: #7bf0b4 }
.gap.fails { color: var(--fails) }
.gap line { stroke: currentColor; stroke-width: 7 }
.to-strut text { text-anchor: end }

text { fill: currentColor; font-weight: 600; font-variant-numeric: tabular-nums }
.gap text { stroke: var(--blueprint); stroke-width: 4; paint-order: stroke }
.caption { fill: #9db4d6; font-size: 0.85em; letter-spacing: 0.1em; text-transform: uppercase }

/* On paper it's a line drawing, which has to be clear in black and white. */
@media print {
  /* This is wider than the viewBox, which leaves room on the left for the strut's gap on one line. */
  .section { aspect-ratio: 1.33; background: #fff }

  .chassis { fill: #fff; stroke: #999 }
  .chassis .body { fill: #fff; stroke: #000 }
  .chassis .strut, .coil { stroke: #777 }
  .coil { stroke-width: 3 }
  .plumb { stroke: #000; stroke-width: 3; stroke-dasharray: 0 7; stroke-linecap: round }

  .original.under, .original.over { fill: none; opacity: 1; stroke: #000; stroke-width: 1.5; stroke-dasharray: 7 5 }

  .fitted .tire, .fitted .rim, .fitted .spoke { fill: #000; fill-opacity: 0.2; stroke: #000; stroke-width: 2 }
  .fitted .grooves { stroke: #000 }
  .overhang { fill: #000; opacity: 0.12 }

  .gap { color: #000 }
  .gap.fails { color: #b3261e }
  .gap text { stroke: #fff }
  .caption { fill: #000 }
}
