.controls, .group { display: flex; flex-wrap: wrap; align-items: center; gap: 6px }
.controls { justify-content: end; margin-left: auto }

/* The way onward has a place of its own, so that a late click on Skip can't land on it. */
.racing { display: grid; grid-template-columns: 7.5em 8.5em; gap: 6px }

/* On a phone the buttons stay in reach, so that a race can start with the towers in view. */
@media (max-width: 760px) {
  .controls {
    position: sticky;
    bottom: 0;
    width: 100%;
    padding: 6px 0;
    background: var(--background);
  }

  .racing { grid-template-columns: 1fr 1fr; width: 100% }
}
