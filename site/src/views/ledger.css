.ledger { display: grid; align-content: center; gap: 4px; padding: 6px 0 8px }

/* These margins put the slider's thumb under the same time on the chart. */
input {
  width: calc(90% + 16px);
  min-height: 0;
  height: 22px;
  margin: 0 0 0 calc(6.875% - 8px);
}

.sum {
  display: grid;
  grid-template-columns: 3.2em 1fr auto 1fr auto 1fr;
  align-items: baseline;
  gap: 4px;
  margin: 0 3% 0 4%;
  text-align: center;
  font-variant-numeric: tabular-nums;
}

.clock { font-size: 1.25em; font-weight: 700; text-align: left }
.amount { color: #c3d0e8 }
.amount b { color: white; white-space: nowrap }

@container (max-width: 470px) {
  .amount b { display: block }
}

@media (max-width: 760px) {
  .ledger { gap: 0; height: 54px; padding: 0 0 4px; font-size: 12px; line-height: 13px }
  input { height: 20px }
}
