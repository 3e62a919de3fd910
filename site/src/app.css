/* The stage keeps its shape, so in a low window the page narrows until all of it fits. */
main {
  position: relative;
  max-width: clamp(1010px, (100dvh - 250px) * 2.37, 1700px);
  margin: auto;
  padding: 8px 20px;
}

header {
  display: flex;
  flex-wrap: wrap;
  align-items: center;
  justify-content: space-between;
  column-gap: 16px;
}

h1 { margin: 0; font-size: 1.5rem }
.round { display: grid; grid-template-columns: minmax(0, 1fr); gap: 8px; padding-top: 8px }
.brief { display: flex; align-items: center; justify-content: space-between; gap: 4px 16px }
.below { display: flex; flex-wrap: wrap; align-items: center; gap: 8px 20px; min-height: 60px }

/* The switch of units stands beside the heading. */
@media (max-width: 940px) {
  h1 { width: 100%; padding-right: 5.5rem; font-size: min(1.5rem, 9vw - 10px); line-height: 1.75rem }
}

@media (max-width: 760px) {
  /* stage.css gives the towers whatever height is left once this has its room. */
  main { max-width: 520px; padding: 8px 8px 0; --room-below: 192px }
  .round { gap: 6px }
  .brief { flex-direction: column; align-items: start }

  /* The buttons come first, so that no words can move them. The room for the score is kept free. */
  .below {
    display: grid;
    grid-template-areas: "tools race" "score onward";
    grid-template-columns: minmax(0, 1fr) 7em;
    align-content: start;
    gap: 0 6px;
    min-height: var(--room-below);
    font-size: 0.875rem;
  }
}
