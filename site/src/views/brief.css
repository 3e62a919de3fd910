.brief { display: flex; align-items: center; justify-content: space-between; gap: 4px 16px }
p { margin: 0; font: 1.15rem/1.3 var(--font-heading) }
.tools { display: flex; flex: none }

@media (max-width: 760px) {
  .brief { flex-direction: column; align-items: start }
  p { font-size: 1.05rem }
}
