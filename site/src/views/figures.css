.figures { width: min(36rem, 100% - 8px); max-width: none; padding-inline: 10px }

/* No column is narrower than its figures, and on a small phone the text shrinks so that all fit. */
.figures :global(table) { table-layout: auto; min-width: 0; font-size: min(1em, 4vw) }
.figures :global(:is(td, th)) { height: auto; padding: 6px 0.3em }
.figures :global(th) { width: 20%; white-space: normal }
.figures :global(td) { white-space: nowrap }
h2:focus { outline: none }
