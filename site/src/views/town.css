.hills { fill: #7fb58a; opacity: 0.55 }
.ground { fill: var(--grass) }
.legs, .braces, .pipe, .flow, .steam { fill: none; stroke-linecap: round; stroke-linejoin: round }
.legs { stroke: var(--ink); stroke-width: 5 }
.braces { stroke: var(--ink); stroke-width: 1.5 }
.deck { fill: var(--ink) }
.pipe { stroke: var(--ink); stroke-width: 8; stroke-linecap: butt }
.flow { stroke: var(--liquid); stroke-width: 4; stroke-dasharray: 7 11; stroke-linecap: butt }
.house-roof { fill: #8a4b43 }
.windows { fill: #566583; transition: fill 0.2s }
.steam { stroke: white; stroke-width: 2.5; opacity: 0; transition: opacity 0.2s }
.rushing .windows { fill: #ffc400 }
.rushing .steam { opacity: 1 }
