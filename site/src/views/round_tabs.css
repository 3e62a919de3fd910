.rounds { gap: 10px; max-width: 100%; overflow-x: auto }
.rounds :global([role="tab"]) { height: auto; padding-block: 4px 6px }
.round-label { display: grid; justify-items: center; gap: 1px; line-height: 1.3 }
.round-label :global(svg) { width: 1em; height: 1em }

@media (max-width: 760px) {
  .rounds { display: grid; grid-template-columns: repeat(5, auto); gap: 0 2px; width: 100% }
  .rounds :global([role="tab"]:last-child) { grid-area: 1 / 5 / 3 }
  .round-label { font-size: min(0.8rem, 3.1vw) }
}
