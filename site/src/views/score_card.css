.score { display: flex; flex: none; align-items: center; gap: 10px }
.points { font: 700 2.8rem/1 var(--font-heading) }
small { display: block; line-height: 1.2; color: var(--muted-foreground) }
.practice { color: light-dark(#b45109, #ffb070); font-weight: 700 }

.stars { color: light-dark(#cfd4dc, #4a5160); line-height: 1; white-space: nowrap }
.score .stars { font-size: 1.4rem }
.earned { color: #f0a500 }
.hollow { display: none }

/* In high contrast every star has the text's color, so its shape has to tell. */
@media (forced-colors: active) {
  .stars, .earned { color: inherit }
  .pale { display: none }
  .hollow { display: inline }
}

@media (max-width: 760px) {
  .score { grid-area: score; gap: 6px; min-height: 54px }
  .points { font-size: 2.1rem }
  .score .stars { font-size: 1.15rem }
  small { font-size: 0.75rem }
}

@media (prefers-reduced-motion: no-preference) {
  .points, .score .earned { display: inline-block; animation: pop 0.4s backwards }
  .score .earned:nth-child(1) { animation-delay: 0.2s }
  .score .earned:nth-child(2) { animation-delay: 0.4s }
  .score .earned:nth-child(3) { animation-delay: 0.6s }
}

@keyframes pop {
  from { scale: 0 }
  70% { scale: 1.3 }
}
