/* The columns are in the ratio of the pictures' widths, which makes them all the same height. */
.stage {
  display: grid;
  grid-template-columns: minmax(0, 1fr) minmax(0, 2fr) minmax(0, 1fr);
  overflow: hidden;
  border-radius: 14px;
  background: var(--ink);
  color: white;
  box-shadow: 0 0 0 1px rgb(34 48 77 / 0.2), 0 6px 20px rgb(34 48 77 / 0.15);
}

.desk { display: grid; grid-template: auto 1fr / minmax(0, 1fr); container-type: inline-size }

/* On a phone the towers stand side by side, and the chart has the whole width below them. They shrink
   until it all fits in the window. The gauges, the ledger and a gap take 104px. */
@media (max-width: 760px) {
  .stage {
    --label-size: 18px;
    --chart-height: calc((min(100vw, 520px) - 16px) * 540 / 640);
    --height-left: calc(100svh - var(--chart-height) - var(--room-below) - 104px);
    --scene-height: clamp(150px, var(--height-left), var(--chart-height));
    grid-template-columns: minmax(0, 1fr) minmax(0, 1fr);
  }

  .desk { grid-area: 2 / 1 / 3 / 3 }
}
