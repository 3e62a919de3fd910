/* The stage keeps its shape, so in a low window the page narrows until all of it fits. */
main {
  max-width: clamp(1010px, (100dvh - 250px) * 2.37, 1700px);
  margin: auto;
  padding: 8px 20px;
}

header {
  display: flex;
  flex-wrap: wrap;
  align-items: center;
  justify-content: space-between;
  column-gap: 16px;
}

h1 { margin: 0; font-size: 1.5rem }
.round { display: grid; grid-template-columns: minmax(0, 1fr); gap: 8px; padding-top: 8px }
.below { display: flex; flex-wrap: wrap; align-items: center; gap: 8px 20px; min-height: 60px }

@media (max-width: 760px) {
  main { max-width: 520px; padding: 8px 8px 20px }

  /* This lets the buttons stick to the window all the way up the round. */
  .round { display: flex; flex-direction: column }
  .below { display: contents }
}
