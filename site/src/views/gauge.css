/* Its height mustn't follow its words, since on a phone that would move the chart under the pen. */
.gauge { display: flex; align-items: center; gap: 10px; height: 4.8em; padding: 0 12px }
svg { flex: none; width: 52px; border-radius: 8px; background: rgb(255 255 255 / 0.08) }
.ring { fill: var(--liquid); stroke: white; stroke-width: 0.15 }
.ring.dry { fill-opacity: 0.15 }
.hole { fill: #eadfcb }
.missing { fill: none; stroke: #8593b3; stroke-width: 0.2; stroke-dasharray: 0.6 }
p { margin: 0; line-height: 1.3; white-space: nowrap }
b { display: block; color: color-mix(in srgb, var(--liquid) 45%, white) }
.reading { display: flex; flex-wrap: wrap; column-gap: 10px; font-variant-numeric: tabular-nums }

@media (max-width: 1100px) {
  .gauge { gap: 8px; padding: 0 8px; font-size: 0.9em }
  svg { width: 44px }
}

@media (max-width: 760px) {
  .gauge { height: 44px; font-size: 12px }
  svg { width: 36px }
  p { line-height: 14px }
}
