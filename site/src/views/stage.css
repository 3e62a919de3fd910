/* The columns are in the ratio of the pictures' widths, which makes them all the same height. */
.stage {
  display: grid;
  grid-template:
    "real-tower paper your-tower"
    "real-gauge liters your-gauge" / minmax(0, 1fr) minmax(0, 2fr) minmax(0, 1fr);
  overflow: hidden;
  border-radius: 14px;
  background: var(--ink);
  color: white;
  box-shadow: 0 0 0 1px rgb(34 48 77 / 0.2), 0 6px 20px rgb(34 48 77 / 0.15);
}

.sky {
  background: linear-gradient(
    color-mix(in oklab, #a9b2e8, #a5dcfb var(--morning)),
    color-mix(in oklab, #f3cfd8, #d3eefd var(--morning)) 55%,
    color-mix(in oklab, #ffd9a3, #f2fbff var(--morning)) 90%
  );
}

.real-tower { grid-area: real-tower }
.paper { grid-area: paper }
.liters { grid-area: liters; align-self: center }
