.rounds { max-width: 100%; overflow-x: auto }
.rounds :global([role="tab"]) { height: auto; padding-block: 4px 6px }
.round-label { display: grid; justify-items: center; gap: 1px; line-height: 1.3 }
