.lathe { overflow: hidden; background: linear-gradient(#a5dcfb, #d3eefd 55%, #f2fbff 90%) }
svg { display: block; width: 100%; touch-action: none; user-select: none }
text { fill: var(--ink); font-size: calc(var(--label-size) + 3px); dominant-baseline: central }

.handle { cursor: ew-resize; outline: none }
.handle rect { fill: transparent }
.handle circle { fill: var(--paper); stroke: var(--ink); stroke-width: 2.5 }
.handle text { font-weight: 600; text-anchor: middle }
.handle:is(:active, :focus-visible) circle { stroke: var(--yours); stroke-width: 6 }

/* The town is cut off, to leave room for the chart. */
@media (max-width: 760px) {
  svg { margin-block: -4% -23% }
}
