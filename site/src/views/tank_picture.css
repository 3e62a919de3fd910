.glass { fill: color-mix(in srgb, var(--liquid) 16%, white) }
.outline { fill: none; stroke: var(--real); stroke-width: 2.5; stroke-dasharray: 6 5 }
.water { fill: var(--liquid) }
.surface { fill: color-mix(in srgb, var(--liquid) 50%, white) }
.shade { fill: rgb(16 40 80 / 0.09) }
.gleam { fill: rgb(255 255 255 / 0.35) }
.wall { fill: none; stroke: var(--ink); stroke-width: 2.5; stroke-linejoin: round }
.shaft { fill: #eadfcb; stroke: var(--ink); stroke-width: 1.5 }
.ladder { fill: none; stroke: #a08f74; stroke-width: 1.5 }
.roof { fill: var(--ink) }
.pole { stroke: var(--ink); stroke-width: 2 }
.flag { fill: var(--liquid) }
