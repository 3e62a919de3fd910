.controls, .group { display: flex; flex-wrap: wrap; align-items: center; gap: 6px }
.race { min-width: 7.5em }

/* On a phone the buttons stay in reach, so that a race can start with the towers in view. */
@media (max-width: 760px) {
  .controls {
    position: sticky;
    bottom: 0;
    width: 100%;
    padding: 6px 0;
    background: var(--background);
  }

  .group:last-child, .group:last-child button { flex: 1 1 auto }
  .race { min-width: 0 }
}
