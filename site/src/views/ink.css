polyline, path { fill: none; stroke-linecap: round; stroke-linejoin: round }
.sketched { stroke: var(--yours); stroke-width: 2.5; stroke-dasharray: 6 6 }
.inked { stroke: var(--yours); stroke-width: 4 }
.dot { fill: var(--yours) }
.given { fill: var(--paper); stroke: var(--ink); stroke-width: 3 }
.impossible polyline { stroke: var(--impossible); stroke-width: 7 }
