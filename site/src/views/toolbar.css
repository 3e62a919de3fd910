.tools { display: flex; flex: none; flex-wrap: wrap; max-width: 100% }

@media (max-width: 760px) {
  .tools { justify-content: space-between; width: 100% }
  button { padding-inline: 4px }
  button :global(svg) { display: none }
}
