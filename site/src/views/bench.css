/* As on the stage, the columns' ratio makes the pictures the same height, so their levels line up. */
.bench {
  display: grid;
  grid-template-columns: minmax(0, 1fr) minmax(0, 2fr) minmax(0, 1fr);
  overflow: hidden;
  border-radius: 14px;
  box-shadow: 0 0 0 1px rgb(34 48 77 / 0.2), 0 6px 20px rgb(34 48 77 / 0.15);
}

.true-curve { display: block; width: 100%; background: var(--paper) }
text { fill: var(--ink); font: 600 calc(var(--label-size) + 4px) var(--font-heading) }
.holds { text-anchor: end }

/* The warning's room is kept free, so that it can't move the page under a drag. */
.foot { display: flex; flex-wrap: wrap; align-items: center; gap: 6px }
.verdict { display: grid; flex: 1; align-content: center; min-height: 60px; margin: 0; line-height: 1.35 }
.verdict b { color: light-dark(#b45109, #ffb070) }
.verdict span { color: var(--muted-foreground) }

@media (max-width: 760px) {
  .bench { --label-size: 18px; grid-template-columns: minmax(0, 1fr) minmax(0, 1fr) }
  .true-curve { grid-area: 2 / 1 / 3 / 3 }
  .verdict { min-height: 3em; font-size: 0.875rem; line-height: 1.25 }
  .verdict span { display: none }
}
