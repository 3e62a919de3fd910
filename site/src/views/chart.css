.chart {
  display: block;
  width: 100%;
  background: var(--paper);
  cursor: crosshair;
  touch-action: none;
  user-select: none;
}

.heading { fill: var(--ink); font: 600 calc(var(--label-size) + 4px) var(--font-heading) }
.hatch { stroke: var(--impossible); stroke-width: 2; opacity: 0.3 }

.invitation path { fill: none; stroke: var(--yours); stroke-width: 2.5; stroke-linecap: round }
.invitation text { fill: var(--ink); font: italic 19px var(--font-heading) }
.invitation .large { font-size: 28px }

.beacon { fill: var(--yours); opacity: 0.4 }

@media (prefers-reduced-motion: no-preference) {
  .beacon { animation: pulse 1s ease-in-out infinite alternate }
}

@keyframes pulse { to { r: 20px; opacity: 0.15 } }

.chart:focus { outline: none }
.chart:focus-visible { outline: 3px solid var(--yours); outline-offset: -3px }
.tip { fill: none; stroke: var(--ink); stroke-width: 1.5 }
.tip-text { fill: var(--ink); font-size: var(--label-size); text-anchor: end }
