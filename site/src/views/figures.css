.figures { width: min(36rem, 100vw - 1rem); padding-inline: 12px }
.figures :global(:is(td, th)) { height: auto; padding: 6px 2px; white-space: normal }
h2:focus { outline: none }
