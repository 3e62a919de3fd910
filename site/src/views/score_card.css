.score { display: flex; flex: none; align-items: center; gap: 10px }
.points { font: 700 2.8rem/1 var(--font-heading) }
small { display: block; line-height: 1.2; color: var(--muted-foreground) }
.practice { color: light-dark(#b45109, #ffb070); font-weight: 700 }
.score :global(.stars) { font-size: 1.4rem }

@media (max-width: 760px) {
  .score { grid-area: score; gap: 6px; min-height: 54px }
  .points { font-size: 2.1rem }
  .score :global(.stars) { font-size: 1.15rem }
  small { font-size: 0.75rem }
}

@media (prefers-reduced-motion: no-preference) {
  .points, .score :global(.earned) { display: inline-block; animation: pop 0.4s backwards }
  .score :global(.earned:nth-child(1)) { animation-delay: 0.2s }
  .score :global(.earned:nth-child(2)) { animation-delay: 0.4s }
  .score :global(.earned:nth-child(3)) { animation-delay: 0.6s }
}

@keyframes pop {
  from { scale: 0 }
  70% { scale: 1.3 }
}
