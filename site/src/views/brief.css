p { margin: 0; font: 1.1rem/1.3 var(--font-heading) }

@media (max-width: 760px) {
  p { font-size: 1.05rem }
}
