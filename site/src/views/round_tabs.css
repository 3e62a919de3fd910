.rounds { gap: 16px; max-width: 100%; overflow-x: auto }
.rounds :global([role="tab"]) { height: auto; padding-block: 4px 6px }
.round-label { display: grid; justify-items: center; gap: 1px; line-height: 1.3 }

@media (max-width: 760px) {
  .rounds { display: grid; grid-template-columns: repeat(4, auto); gap: 0 4px; width: 100% }
  .round-label { font-size: 0.8rem }
}
