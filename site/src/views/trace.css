.gap { fill: var(--ink); opacity: 0.1 }
.traced { fill: none; stroke: var(--real); stroke-width: 4; stroke-linejoin: round }
.now { stroke: var(--ink); stroke-width: 1; opacity: 0.5 }
.runner { fill: var(--liquid); stroke: white; stroke-width: 2.5 }
.spotlight rect { fill: #7048e8; fill-opacity: 0.09; stroke: #7048e8; stroke-opacity: 0.5 }
.spotlight text { fill: #7048e8; font-size: 14px; text-anchor: middle }
.key path { stroke: var(--liquid); stroke-width: 4 }
.key text { fill: var(--ink); font-size: var(--label-size) }
