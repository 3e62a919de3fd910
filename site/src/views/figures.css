.figures { width: min(36rem, 100vw - 1rem) }
.figures :global(:is(td, th)) { height: auto; padding: 6px 4px }
h2:focus { outline: none }
