/* The stage keeps its shape, so in a low window the page narrows until all of it fits. */
main {
  max-width: clamp(1000px, (100dvh - 250px) * 2.37, 1700px);
  margin: auto;
  padding: 8px 20px;
}

header { display: flex; flex-wrap: wrap; align-items: center; justify-content: space-between; column-gap: 20px }
h1 { margin: 0; font-size: 1.6rem }
.round { display: grid; gap: 10px; padding-top: 10px }
.below { display: flex; flex-wrap: wrap; align-items: center; gap: 8px 20px; min-height: 60px }
