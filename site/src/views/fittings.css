.fittings { display: grid; grid-template-columns: minmax(0, 1fr); align-content: start; gap: 20px; padding: 20px }
.slider { gap: 2px }
.slider span { display: flex; justify-content: space-between; white-space: nowrap }
.slider input { width: 100%; margin: 0; touch-action: none }
b { font-variant-numeric: tabular-nums }

@media (max-width: 1000px) {
  .fittings { gap: 8px; padding: 12px }
}

/* They all fit beside the tank, so that none pushes the curve out of the window. */
@media (max-width: 760px) {
  .fittings { gap: 4px; padding: 6px 8px 0 }
  label { min-height: 26px; font-size: min(0.8rem, 3.4vw); line-height: 16px }
  select { height: 32px; min-height: 0; padding-block: 0 }
  .slider { row-gap: 0 }
  .slider input { height: 26px; min-height: 0 }
}
