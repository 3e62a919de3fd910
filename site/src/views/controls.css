.controls, .group { display: flex; flex-wrap: wrap; align-items: center; gap: 6px }
.controls { justify-content: end; margin-left: auto }

/* The way onward has a place of its own, so that a late click on Skip can't land on it. */
.racing { display: grid; grid-template-columns: 7.5em 8.5em; gap: 6px }

@media (max-width: 760px) {
  .controls, .racing { display: contents }
  .group { grid-area: tools; gap: 4px }
  .race { grid-area: race }
  .onward { grid-area: onward }
  button:not(.icon) { gap: 4px; padding-inline: 6px; font-size: 1em }
  .group button:not(.icon) { padding-inline: 8px }
  .group button:not(.icon) :global(svg) { display: none }
}
