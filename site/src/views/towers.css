/* A long reading mustn't widen the picture, which would grow taller and push the chart down. */
.plot { display: grid; grid-template: auto 1fr / minmax(0, 1fr) }

.scene {
  display: block;
  width: 100%;
  background: linear-gradient(
    color-mix(in oklab, #a9b2e8, #a5dcfb var(--morning)),
    color-mix(in oklab, #f3cfd8, #d3eefd var(--morning)) 55%,
    color-mix(in oklab, #ffd9a3, #f2fbff var(--morning)) 90%
  );
}

.scaffold { fill: none; stroke: var(--ink); stroke-width: 2; stroke-linejoin: round; opacity: 0.35 }
.sign rect { fill: var(--paper); stroke: var(--ink); stroke-width: 2 }
.sign text { fill: var(--ink); font: 20px var(--font-heading); text-anchor: middle }
.sign .large { fill: var(--yours); font-size: 50px; font-weight: 700 }
.too-wide { fill: var(--ink); font-size: 17px; font-weight: 700; text-anchor: end }
.hoop { fill: rgb(255 255 255 / 0.45); stroke: var(--ink); stroke-width: 1.5 }

.ruler { display: none; fill: var(--ink); font-size: 18px; text-anchor: end }
.ruler text { dominant-baseline: central }

@media (max-width: 760px) {
  .scene { height: var(--scene-height) }
  .ruler { display: inline; font-size: 28px }
  .too-wide { font-size: 28px }
  .sign { transform: scale(1.3); transform-origin: 0 242px }
  .sign text { font-size: 22px }
}

@media (prefers-reduced-motion: no-preference) {
  .rising { animation: rise 0.9s ease-out }
}

@keyframes rise {
  from { clip-path: inset(82% -100% 0) view-box }
  to { clip-path: inset(0 -100%) view-box }
}
