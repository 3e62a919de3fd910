.coach { flex: 1 1 18em; margin: 0; line-height: 1.35 }
b { display: block; font-size: 1.05em }
span { color: var(--muted-foreground) }
.warns b { color: light-dark(var(--impossible), #ff8fb1) }

@media (max-width: 760px) {
  .coach { grid-column: 1 / -1; padding-top: 4px; line-height: 1.25 }
  b { font-size: 1em }

  /* There's no more room for a long lesson than for a short one. */
  .long { padding-top: 2px; font-size: 0.8125rem; line-height: 1.15 }
  .long b { display: inline }
}
