.grid { stroke: #e6e8ea; stroke-width: 1 }
.grid.major { stroke: #ccd3dc }
.axes { fill: none; stroke: var(--ink); stroke-width: 1.5 }
text { fill: var(--ink); font-size: var(--label-size) }
.meters { text-anchor: end; dominant-baseline: central }
.hour { text-anchor: middle }
.usual { fill: #cfe6f7 }
.rate { text-anchor: end; dominant-baseline: central }
.rate.early { text-anchor: start }
.rush { fill: #ffd45e }
.rush-hours { fill: #ffd45e; opacity: 0.2 }
.rush-rate { text-anchor: middle; font-weight: 600; font-size: min(var(--label-size), 16px) }
