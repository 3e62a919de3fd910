.brief { display: flex; align-items: center; justify-content: space-between; gap: 4px 16px }
p { margin: 0; font: 1.1rem/1.3 var(--font-heading) }
.tools { display: flex; flex: none; flex-wrap: wrap; max-width: 100% }

@media (max-width: 760px) {
  .brief { flex-direction: column; align-items: start }
  p { font-size: 1.05rem }
  .tools { justify-content: space-between; width: 100% }
  button { padding-inline: 4px }
  button :global(svg) { display: none }
}
