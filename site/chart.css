/* Each kind of mark has its own shape, so the chart can be read without its colors. */
.chart { --zoom: 1; --mark: calc(.4 + .6 * var(--zoom)); display: block; width: 100%; overflow: visible; font-size: calc(13px * var(--zoom)); font-variant-numeric: tabular-nums; user-select: none }
.pickable .chart { cursor: crosshair }
.chart text { fill: var(--muted-foreground); text-anchor: middle }

.axes rect { fill: var(--muted); stroke: var(--border) }
.axes line { stroke: var(--border) }
.axes .up { text-anchor: end; dominant-baseline: central }
.axes .name { font-weight: 600 }

.outline { fill: var(--success-mark); fill-opacity: .16; stroke: var(--success-mark); stroke-width: 2; stroke-linejoin: round }
.old-outline { fill: none; stroke: var(--input); stroke-width: 1.5; stroke-dasharray: 5 4; vector-effect: non-scaling-stroke }
.dot { fill: var(--success); stroke: var(--card); stroke-width: 1.5 }
.cross { stroke: var(--destructive); stroke-width: 2.5; stroke-linecap: round; pointer-events: bounding-box }
.casing { stroke: var(--card); stroke-width: 5; stroke-linecap: round }
.was-trial { fill: none; stroke: var(--muted-foreground); stroke-width: 2; stroke-dasharray: 4 2.3; pointer-events: all }
.chart .label { font-weight: 600; dominant-baseline: central }
.trial-name.good text { fill: var(--success) }
.trial-name.bad text { fill: var(--destructive) }

:is(.pin, .halo).primary { color: var(--chart-1) }
:is(.pin, .halo).warning { color: var(--warning-mark) }
:is(.pin, .halo).danger { color: var(--destructive) }
:is(.pin, .halo).success { color: var(--foreground) }
:is(.pin, .halo).closed { color: var(--input) }
.pin { fill: currentColor; stroke: var(--card); stroke-width: 1.5; stroke-linejoin: round }
.pin.warning { fill: var(--warning-soft); stroke: currentColor; stroke-width: 2.5 }
.tick { fill: none; stroke: var(--card); stroke-width: 2; stroke-linecap: round; stroke-linejoin: round; pointer-events: none }
.hollow .tick { display: none }
.run-mark { color: var(--primary-text); pointer-events: none }
.run-mark.unconfirmed { color: var(--warning) }
.run-mark.stop { color: var(--destructive) }
.run-mark circle { fill: currentColor; fill-opacity: .15; stroke: currentColor; stroke-width: 3.5 }
.chart .run-mark .pin { color: inherit }
.chart .run-mark text { fill: currentColor; font-size: 1.1em; font-weight: 700 }
.chart :is(.trial-name, .request, .run-mark) text { paint-order: stroke; stroke: var(--muted); stroke-width: .2em; stroke-linejoin: round }
.chart .request text { fill: var(--foreground) }
.chart .request .pin.danger ~ text { fill: var(--destructive) }
.focus, .nearest, .to-nearest, .trial-name { pointer-events: none }
.halo { fill: currentColor; opacity: .2 }
.hollow .halo { opacity: 1 }
.chart .focus.hollow .pin { scale: calc(2.2 * var(--mark)); fill: currentColor; fill-opacity: .1; stroke: currentColor; stroke-width: 1 }
.to-nearest { fill: none; stroke: var(--warning-mark); stroke-width: 2; stroke-dasharray: 5 4 }
.nearest circle { fill: none; stroke: var(--warning-mark); stroke-width: 2 }

.legend { display: flex; flex-wrap: wrap; justify-content: center; gap: .25rem 1rem; margin: 0; padding: 0; list-style: none; font-size: .8125rem; color: var(--muted-foreground) }
.legend li { display: flex; align-items: center; gap: .3rem; margin: 0 }
.legend svg { width: 1.125rem; height: 1.125rem }

.thumbnail { display: block; width: 100%; border-radius: var(--radius); background: var(--muted) }
.thumbnail :is(.outline, .to-nearest) { vector-effect: non-scaling-stroke }
.thumbnail .no-outline { fill: var(--muted-foreground); font-size: 36px; text-anchor: middle; dominant-baseline: central }
.thumbnail g > * { scale: 2 }

/* The whole drawing shrinks with its card, so --zoom keeps its words at 12 pixels or more. Its marks grow less, and the axes' names move out into its margins. A label is left out once it has no room, which labels.stet works out for each of these zooms. */
figure:has(> .chart) { container-type: inline-size }
.chart :is(.dot, .cross, .casing, .was-trial, .pin, .tick, .halo, .nearest circle, .run-mark circle) { scale: var(--mark) }
@container (max-width: 672px) { .chart { --zoom: 1.3 } .label[data-room="1"] { display: none } }
@container (max-width: 528px) {
  .chart { --zoom: 1.75; width: calc(100% - 20px); margin: 0 0 20px 20px }
  .chart :is(.outline, .to-nearest) { stroke-width: 3.5 }
  .axes .minor, .label[data-room="2"] { display: none }
}
@container (max-width: 416px) { .chart { --zoom: 2.3 } .label[data-room="3"] { display: none } }
@container (max-width: 320px) { .chart { --zoom: 2.7 } .label[data-room="4"] { display: none } }
@media (max-width: 40rem) { figure.card:has(> .chart) { padding-inline: .5rem } }
